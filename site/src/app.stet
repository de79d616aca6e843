import ./attempt { Attempt }
import ./examples { warm_up }

view Page() {
  var tries = 0

  <header class="masthead"><h1>"Out From Behind the Barn"</h1></header>
  <main>
    <Attempt key={@tries} shot={warm_up} next_label="Try again" on.mark={} on.next={@tries += 1}>
      <h2>"Can a barn bend a straight line?"</h2>
    </Attempt>
  </main>
}
