import ./route { route }
import ./space { up }

// The trunk forks into 1 and 2. Then 3 grows from 1, and 4 from 3.
fn forked() -> Skeleton {
  wood = Wood { tip: up, heading: up, length: 1.0 }
  var skeleton = Skeleton(wood)
  for parent in [0, 0, 1, 3] { _ = skeleton.sprout(parent, wood, 100) }
  skeleton
}

// Gives limb 1 each of these lights in turn, where 3 years below 20% is too many.
fn after_years(lights: [Percent]) -> Skeleton {
  var skeleton = forked()
  for light in lights {
    skeleton.record_light([90, light, 90, light, light], 20)
    skeleton.shed(3)
  }

  skeleton
}

test "a limb is shed after the set number of dim years, and no sooner" {
  expect after_years([19, 19]).living() == [0, 1, 2, 3, 4]
  skeleton = after_years([19, 19, 19])
  expect skeleton.living() == [0, 2]
  expect skeleton.fates[1] is :shed and skeleton.fates[4] is :carried_off
}

test "one year at the threshold starts the count again" {
  skeleton = after_years([0, 0, 20, 0, 0])
  expect skeleton.living() == [0, 1, 2, 3, 4] and skeleton.shoot(1).dim_years == 2
}

test "sawing a shoot takes all that grows from it, but the foot of the trunk stays" {
  var skeleton = forked()
  skeleton.saw([false, false, false, true, false])
  expect skeleton.living() == [0, 1, 2]
  skeleton.saw([true; 5])
  expect skeleton.living() == [trunk]
}

test "a twig's route runs through its own limb" {
  expect route(forked(), 4) == [4, 3, 1, 0]
  expect route(forked(), trunk) == [0]
}
