// Adds the cut that she asks for to the plan, or tells her why not.
import widgets/toasts
import ../tree/cut { Cut, shoots_doomed }
import ../tree/pruning { Trim }
import ./planner
import ./playback

// A cut that's aimed in the picture is none if she was pointing at no limb.
pub type Request = aimed(Cut?) | trim(Trim)

table Refusal | message: Str {
  regrowing   | "The tree was still regrowing, so no cut was added."
  missed      | "The saw met no limb there, so no cut was added."
  too_much    | "That trim would take more than half of the tree, so no cut was added. You can use the saw instead."
}

pub fn ask(request: Request) {
  planner.add_cut(cut_for(request)) catch refusal { toasts.show(refusal.message) }
}

// It's only judged on the tree that she asked for, and has to take some of that.
fn cut_for(request: Request) -> Cut {
  if playback.is_catching_up { fail Refusal.regrowing }

  skeleton = playback.life.years[playback.year].skeleton
  cut = match request {
    :aimed(aimed) => aimed else fail Refusal.missed
    :trim(trim) => trim.cut_on(skeleton, playback.year) else fail Refusal.too_much
  }

  if shoots_doomed(skeleton, [cut]).is_empty() { fail Refusal.missed }
  cut
}
