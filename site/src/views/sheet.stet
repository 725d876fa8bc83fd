// The picture is three canvases, one over another. That lets the setting follow a dial, and the
// notes follow the pointer, without the tree's thousands of strokes being drawn again.
import browser
import icons { Icon }
import ../paint { paint }
import ../picture/marks { Layer, red_ink, sheet_width }
import ../picture/notes { draw_cut_line, trace_route }
import ../picture/portrait { draw_setting, draw_tree }
import ../picture/pose { trace_shoots }
import ../state/aim
import ../state/hand
import ../state/jobs
import ../state/keyboard
import ../state/playback
import ../state/pointer
import ../state/presses
import ../state/studio
import ../state/viewfinder
import ../tree/cut { shoots_doomed }
import ../words { describe_limb, explain_darkness, name_tree, tell_story }

pub view Sheet() {
  <div
    class="sheet"
    class.sawing={jobs.current == :prune}
    class.movable={aim.handle is not none}
    tabindex="0"
    role="group"
    aria-label="The picture. The arrow keys point at its limbs."
    on.keydown={keyboard.press(event)}
    on.blur={keyboard.put_crosshair_away()}
    on.pointerdown={pointer.press(event)}
    on.mousedown={presses.count_clicks(event)}
    on.pointermove={pointer.move(event)}
    on.pointerup={pointer.release(event)}
    on.pointerleave={pointer.leave(event)}
    on.pointercancel={hand.drop()}
  >
    <Setting/>
    <Subject/>
    <Notes/>
    <ScaleNote/>
    if keyboard.crosshair is some(point) {
      <span
        class="crosshair"
        style.left="{100.0 * point.x / sheet_width}%"
        style.margin-top="{100.0 * point.y / sheet_width}%"
      >
        <Icon name={icons.crosshair}/>
      </span>
    }
  </div>
  <Caption/>
}

// On a phone the sheet's lettering is too small to read, so this takes its place.
view Caption() {
  <div class="caption" class.long={not playback.life.plan.storms.is_empty()}>
    <h2>{studio.style.title_for(playback.life, playback.year)}</h2>
    <p>{tell_story(playback.life, playback.year).join(" ")}</p>
  </div>
}

view Setting() {
  task repaint {
    restart on playback.garden, playback.storm, viewfinder.camera, studio.style

    await next_draw()
    paint(
      document.element("canvas#setting"),
      draw_setting(playback.garden, playback.storm, viewfinder.camera, studio.style),
    )
  }

  <canvas id="setting" width="1800" height="1320" aria-hidden="true"></canvas>
}

view Subject() {
  task repaint {
    restart on playback.life.plan, playback.time, viewfinder.camera, studio.style

    await next_draw()
    paint(
      document.element("canvas#tree"),
      draw_tree(playback.life, playback.time, viewfinder.camera, studio.style),
    )
  }

  <canvas
    id="tree"
    class.faded={playback.is_out_of_date}
    width="1800"
    height="1320"
    role="img"
    aria-label="{name_tree(playback.life, playback.year)}. {tell_story(playback.life, playback.year)[1..].join(" ")}"
  ></canvas>
}

view Notes() {
  task repaint {
    restart on playback.life.plan,
      playback.year,
      viewfinder.camera,
      jobs.current,
      aim.shoot,
      aim.cut

    await next_draw()
    paint(document.element("canvas#notes"), draw_notes())
  }

  <canvas id="notes" width="1800" height="1320" aria-hidden="true"></canvas>
  if explain_darkness(playback.life, playback.year) is some(reason) {
    <p class="note" role="status">
      "{reason} Let in more sun, or lower the light that a limb needs."
    </p>
  } else if aim.shoot is some(id) {
    <p class="note">{describe_limb(playback.life, playback.year, id)}</p>
  }
}

// This has a place of its own, so that it still shows while she points at a limb.
view ScaleNote() {
  lapse = viewfinder.lapse else return

  match lapse {
    :settling => <p class="note scale">"The view is settling…"</p>
    :wont_fit => <p class="note scale" role="status">
      "This year won’t fit at one scale, so it’s drawn smaller."
    </p>
  }
}

fn draw_notes() -> List<Layer> {
  skeleton = playback.life.years[playback.year].skeleton
  if jobs.current != :prune {
    twig = aim.shoot else return []
    return [Layer(red_ink, 1.0, [trace_route(skeleton, twig, viewfinder.camera)])]
  }

  var layers =
    playback.life.plan.cuts_in(playback.year).map(made => draw_cut_line(made, viewfinder.camera))
  if aim.cut is some(aimed) {
    doomed = shoots_doomed(skeleton, [aimed]).map(id => skeleton.stick(id))
    layers.push(Layer(red_ink, 1.0, trace_shoots(doomed, viewfinder.camera, 1.6)))
    layers.push(draw_cut_line(aimed, viewfinder.camera))
  }

  layers
}
