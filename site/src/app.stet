import ./deal { deal }
import ./picture { Ball, Barn, Farmhand, Field, Trail }

view Page() {
  live shot = deal(1).shot(0)

  <main>
    <h1>"Out From Behind the Barn"</h1>
    <Field shot={@shot} role="img" aria-label="A kick at a barn">
      <Farmhand kick={@shot.kick}/>
      <Barn kick={@shot.kick} is_open={true}>
        <Trail kick={@shot.kick} until={@shot.kick.rest()}/>
        <Ball kick={@shot.kick} at={@shot.kick.rest()}/>
      </Barn>
    </Field>
  </main>
}
