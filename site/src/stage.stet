// The stages of an attempt, with the picture and the words for each.
import ./arc { Progress }
import ./kick { Spot }
import ./picture { Ball, Barn, FarWall, Farmhand, Field, Gap, Mark, Trail }
import ./shot { Shot }
import ./words { sideways, verdict }

// After its mark, an ordinary kick is emerging and then revealed. A blind one is pausing and then
// marked.
pub type Stage =
  | approaching
  | aiming
  | emerging(mark: Spot)
  | revealed(mark: Spot)
  | pausing(mark: Spot)
  | marked(mark: Spot)

// The ball is drawn under the roof until it comes out, and then over the mark.
pub view Scene(shot: Shot, stage: Stage, ball: Progress, ring: Spot?) {
  live kick = shot.kick
  live is_open = stage is :emerging(_) | :revealed(_)

  <Field shot={shot} aria-hidden="true">
    <Farmhand kick={@kick} is_kicking={stage == :approaching}/>
    <Barn kick={@kick} is_open={@is_open}>
      <Trail kick={@kick} until={if @is_open { ball } else { min(ball, @kick.entry()) }}/>
      if stage is not :revealed(_) { <Ball kick={@kick} at={ball}/> }
    </Barn>
    if stage == :aiming and ring is none { <FarWall kick={@kick}/> }
    if stage is :revealed(mark) { <Gap kick={@kick} spot={shot.flip(mark)}/> }
    if stage != :approaching and ring is some(spot) { <Mark kick={@kick} spot={shot.flip(spot)}/> }
    if stage is :revealed(_) { <Ball kick={@kick} at={ball}/> }
  </Field>
}

pub view Prompt(shot: Shot, stage: Stage) {
  <div role="status">
    match stage {
      :approaching => <h3>"Watch the ball…"</h3>
      :aiming => {
        <h3>"Where will it come out?"</h3>
        <p class="for-mouse">"Click that spot on the far wall."</p>
        <p class="for-mouse">
          "Or use " <kbd>"←"</kbd> " " <kbd>"→"</kbd> " and " <kbd>"Enter"</kbd> "."
        </p>
        <p class="for-touch">"Tap the far wall there. Drag to adjust."</p>
      }
      :emerging(_) => <h3>"Here it comes…"</h3>
      :revealed(mark) => {
        miss = shot.miss(mark)
        <h3>{verdict(miss.abs()).label}</h3>
        <p class="miss">
          if miss == 0 {
            "Your mark was exactly right."
          } else {
            "Your mark was {sideways(F64(miss))} of the ball."
          }
        </p>
      }
      :pausing(_) | :marked(_) => <h3>"Marked."</h3>
    }
  </div>
}
