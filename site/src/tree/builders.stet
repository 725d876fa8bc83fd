// A wall that goes up beside a grown tree has to have room made for it.
import ./bending { is_upright, stands_clear }
import ./skeleton { Skeleton, has_lost_just }
import ./wall { Wall }

// What the wall's builders leave.
pub fn make_room(take skeleton: Skeleton, wall: Wall) -> Skeleton {
  claim has_lost_just(old skeleton, result, shoots_in(old skeleton, wall), :sawn)
  claim if is_upright(old skeleton) { stands_clear(result, wall) }

  skeleton.saw(shoots_in(skeleton, wall))
  skeleton
}

// Whether each shoot would be in the wall, by id.
pub fn shoots_in(skeleton: Skeleton, wall: Wall) -> List<Bool> {
  claim result.size == skeleton.fates.size
  claim every id, is_in in result {
    is_in
      == (skeleton.has(id)
        and wall.blocks(
          skeleton.shoot(skeleton.shoot(id).parent).wood.tip,
          skeleton.shoot(id).wood.tip,
        ))
  }

  skeleton.fates.map(fate => {
    fate is :living(shoot) and wall.blocks(skeleton.shoot(shoot.parent).wood.tip, shoot.wood.tip)
  })
}
