// A round's nine pairs, to look through one at a time.
import widgets/tabs

import ./finished { Finished }
import ./pair { Pair }
import ./picture { Ball, Barn, Farmhand, Field, Gap, Mark, Trail }
import ./words { centimeters, sideways, signed }

pub view Gallery(round: Finished) {
  <section class="gallery">
    <header class="section-title">
      <h2>"You saw every kick twice"</h2>
      <p>
        "Each one came back in mirror image. A habit of aiming to one side moves both of your marks "
        "the same way, and an illusion moves them opposite ways."
      </p>
    </header>
    <div role="status"><h3>"Round {round.number}, {round.kind.name}"</h3></div>
    <Pairs key={round.number} pairs={round.pairs}/>
  </section>
}

view Pairs(pairs: [Pair]) {
  var chosen = pairs.max_by(pair => pair.pull().abs()) else panic("a finished round has pairs")

  live in_order = pairs.sorted_by(pair => (Int(pair.kick.setup.slant), Int(pair.kick.setup.width)))

  <tabs.Tabs
    id="pairs"
    aria-label="Pairs"
    items={@in_order}
    selected={@chosen}
    on.select={@chosen = value}
  >
    view label(pair) { <Thumbnail pair={pair}/> }
  </tabs.Tabs>
  <tabs.Panel id="pairs">
    <div class="pair">
      <Half pair={@chosen} is_mirrored={false}/>
      <Half pair={@chosen} is_mirrored={true}/>
      <Split pair={@chosen}/>
    </div>
  </tabs.Panel>
}

view Thumbnail(pair: Pair) {
  <span class="thumbnail">
    <Field shot={pair.shot(false)} aria-hidden="true">
      <Barn kick={pair.kick} is_open={false}>
        <Trail kick={pair.kick} until={pair.kick.rest()}/>
      </Barn>
    </Field>
    <span class="sr-only">"{describe(pair)} Pull: "</span>
    <span class="pull">"{signed(pair.pull())} cm"</span>
  </span>
}

view Half(pair: Pair, is_mirrored: Bool) {
  live kick = pair.kick
  live shot = pair.shot(is_mirrored)
  live spot = @shot.flip(pair.mark(is_mirrored))
  live name = if is_mirrored { "Mirrored" } else { "The kick" }

  <figure class.mirrored={is_mirrored}>
    <div class="frame">
      <Field shot={@shot} role="img" aria-label={@name}>
        <Farmhand kick={@kick}/>
        <Barn kick={@kick} is_open={true}>
          <Trail kick={@kick} until={@kick.rest()}/>
          <Ball kick={@kick} at={@kick.rest()}/>
        </Barn>
        <Gap kick={@kick} spot={@spot}/>
        <Mark kick={@kick} spot={@spot}/>
      </Field>
    </div>
    <figcaption>
      "{@name}: you aimed " <strong>{sideways(F64(pair.miss(is_mirrored)))}</strong>
    </figcaption>
  </figure>
}

view Split(pair: Pair) {
  <div class="split-up boxed">
    <p class="setup">{describe(pair)}</p>
    <dl>
      <dt>"What the misses share is habit"</dt>
      <dd><strong>{sideways(pair.habit())}</strong></dd>
      <dt>"What flips in the mirror is pull"</dt>
      <dd><strong>{centimeters(pair.pull())}</strong> " {directions(pair.pull())}"</dd>
    </dl>
  </div>
}

fn directions(pull: F64) -> Str {
  if pull == 0.0 { return "either way" }
  if pull > 0.0 { "left, and right in the mirror" } else { "right, and left in the mirror" }
}

fn describe(pair: Pair) -> Text {
  setup = pair.kick.setup
  path = if setup.curl == :straight { "A straight kick" } else { "A curl to the {setup.curl.name}" }
  angle = if setup.slant == :square { "set square" } else { "turned {setup.slant.label}" }
  "{path} at a {setup.width.label} barn with {setup.roof.phrase}, {angle}."
}
