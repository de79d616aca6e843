// The kick that looks right to this player, beside the one that really is.
import ./examples { example, standard_setup }
import ./eye { Eye, Margins, may_be_chance }
import ./kick { Kick, Spot }
import ./picture { Ball, Barn, CloseUp, Farmhand, Field, Gap, Stretch }
import ./setup { Curl, Roof, Setup, Slant, Width }
import ./shot { Shot }
import ./words { centimeters }

// Two kicks that are closer than this are too alike for a fair question.
const least_visible_gap = 15

type Version = perceived | real

pub view Finale(eye: Eye, margins: Margins, is_too_soon: Bool, takes_focus: Bool) {
  var setup = first_setup(eye)
  var order = if Random.below(2) == 0 {
    [Version.perceived, :real]
  } else {
    [Version.real, :perceived]
  }

  var picked: Version? = none
  var are_roofs_off = false
  var is_settled = false

  live shot = example(@setup)
  live expected = eye.expected_spot(@shot.kick)
  live gap = @expected - @shot.exit_spot()
  live is_asking = @picked is none and is_worth_asking(eye)

  // The second half of a double click on the last kick could land on a picture or its button.
  task settle {
    await sleep(600ms)
    @is_settled = true
  }

  fn pick(version: Version) {
    if not (@is_asking and @is_settled) { return }
    @picked = version
    @are_roofs_off = true
    Window.focus("finale-title")
  }

  <section class="finale">
    <Headline
      picked={@picked}
      is_asking={@is_asking}
      is_too_soon={is_too_soon}
      takes_focus={takes_focus}
    />
    <div class="versions">
      for place, version in @order key place {
        letter = if place == 0 { "A" } else { "B" }
        <figure class.asking={@is_asking} class.picked={@picked == version}>
          // A click on the picture is a shortcut for the button below it.
          <div class="frame" role="presentation" on.click={pick(version)}>
            <Picture
              shot={@shot}
              exit={if version == :real { @shot.exit_spot() } else { @expected }}
              expected={@expected}
              is_open={@are_roofs_off}
              label="Kick {letter}"
            />
          </div>
          <figcaption>
            if @is_asking {
              <button on.click={pick(version)}>"{letter} is real"</button>
            } else {
              <Caption version={version} gap={@gap} margin={margins.for_kick(@shot.kick)}/>
            }
          </figcaption>
        </figure>
      }
    </div>
    if not @is_asking {
      <Controls setup={edit @setup} are_roofs_off={edit @are_roofs_off}/>
    }
  </section>
}

// The ending opens under the roof that misleads this eye the most.
fn first_setup(eye: Eye) -> Setup { standard_setup(eye.worst_roof()) }

fn is_worth_asking(eye: Eye) -> Bool {
  kick = example(first_setup(eye)).kick
  (eye.expected_spot(kick) - kick.exit_spot()).abs() >= least_visible_gap
}

view Headline(picked: Version?, is_asking: Bool, is_too_soon: Bool, takes_focus: Bool) {
  live words = match picked {
    none if is_asking => (
      "Only one of these kicks is real. Which?",
      "The other has been slid along the far wall, to where your marks say that it should come out.",
    )
    none if is_too_soon => (
      "Too soon to tell.",
      "Your marks scatter enough to hide an illusion. Another round may bring one out.",
    )
    none => (
      "These barns can hardly fool you.",
      "The straight kick that looks right to you is all but the real one. Try one that curls.",
    )
    some(:perceived) => (
      "You picked the one that can't happen.",
      "With the roofs off, its two halves don't meet. Put them back on, and look again.",
    )
    some(:real) => (
      "You found the real one.",
      "Your marks pointed to the other, though. With the roofs off, its two halves don't meet.",
    )
  }

  <header>
    <h2 id="finale-title" tabindex="-1" autofocus={takes_focus}>{@words.0}</h2>
    <p>{@words.1}</p>
  </header>
}

// Both close-ups are framed on the gap to `expected`, which gives them one scale.
view Picture(shot: Shot, exit: Spot, expected: Spot, is_open: Bool, label: Str) {
  live kick = shot.kick

  <Field shot={shot} role="img" aria-label={label}>
    <Farmhand kick={@kick}/>
    <Crossing kick={@kick} exit={exit} is_open={is_open}/>
  </Field>
  if is_open {
    <div class="inset">
      <CloseUp kick={@kick} spot={expected}>
        <Crossing kick={@kick} exit={exit} is_open={true}/>
      </CloseUp>
      <p>"Close-up: " <b>{centimeters(F64(exit - @kick.exit_spot()))}</b> " gap"</p>
    </div>
  }
}

// The far half of the trail is slid along the wall to start at `exit`, and keeps its own curve.
// Under the roof there's only ever the real path.
view Crossing(kick: Kick, exit: Spot, is_open: Bool) {
  live slide = exit - kick.exit_spot()

  <Barn kick={kick} is_open={is_open}>
    <Stretch class="approach" kick={kick} from={kick.start()} to={kick.entry()}/>
    <Stretch class="hidden" kick={kick} from={kick.entry()} to={kick.exit()}/>
    <g class="far-half" transform="translate({@slide},0)">
      <Stretch class="beyond" kick={kick} from={kick.exit()} to={kick.rest()}/>
      <Ball kick={kick} at={kick.rest()}/>
    </g>
  </Barn>
  if is_open and @slide != 0 { <Gap kick={kick} spot={exit}/> }
}

view Caption(version: Version, gap: Int, margin: Int) {
  match version {
    :perceived => {
      <strong class="perceived">"Looks right to you"</strong>
      if gap == 0 {
        <span>"It's the very same kick."</span>
      } else {
        side = if gap < 0 { "left" } else { "right" }
        <span>
          "It comes out {centimeters(F64(gap))} too far {side}, give or take {margin} cm."
        </span>
        if may_be_chance(F64(gap), margin) {
          <span>"That may be chance. More rounds should narrow it."</span>
        } else {
          <span>"That's more than chance."</span>
        }
      }
    }
    :real => {
      <strong>"Really is right"</strong>
      <span>"It's one unbroken path."</span>
    }
  }
}

view Controls(edit setup: Setup, edit are_roofs_off: Bool) {
  <div class="controls boxed">
    <header>
      <p>"Change the barn, and see what your marks predict."</p>
      <label><input type="checkbox" role="switch" checked={edit @are_roofs_off}/>"Roofs off"</label>
    </header>
    <Choice name="Angle" options={Slant.all} chosen={edit @setup.slant}>
      view label(slant) { {slant.label} }
    </Choice>
    <Choice name="Width" options={Width.all} chosen={edit @setup.width}>
      view label(width) { {width.label} }
    </Choice>
    <Choice name="Stripes" options={Roof.all} chosen={edit @setup.roof}>
      view label(roof) { {roof.label} }
    </Choice>
    <Choice name="Curl" options={Curl.all} chosen={edit @setup.curl}>
      view label(curl) { {curl.label} }
    </Choice>
  </div>
}

view Choice<T: Equal + Owned + Copy>(name: Str, options: [T], edit chosen: T, label: view(T)) {
  <div class="choice">
    <small aria-hidden="true">{name}</small>
    <div class="segmented" role="group" aria-label={name}>
      for i, option in options key i {
        <button aria-pressed={option == @chosen} on.click={@chosen = option}>label(option)</button>
      }
    </div>
  </div>
}
