// What a visitor sees: the idea of the place, beside the form for signing in.
import icons { Icon }
import ../../share/grid { Grid }
import ../../share/patch { Patch }
import ./sign_in { SignInForm }
import ./thumbnail { Thumbnail }

// Half of a kawung, the batik pattern.
const half_solved = """
  ###...###
  ####.####
  ##.#.#???
  .###.????
  ....#????
  .###.????
  ##.#?????
  ####?????
  ###??????
  """

const waiting = [Patch { top: 4, left: 5, bottom: 7, right: 8 }]

pub view Welcome() {
  <main>
    <div class="stack">
      <h1>"Talk about solved squares"</h1>
      <p class="lead">
        "Selamat datang! Solve small nonograms with other fans, and share the clever steps. "
        "Each comment belongs to a patch of the grid, and opens once you've solved that patch."
      </p>
      <div class="example" aria-hidden="true">
        if Grid.parse(half_solved) is some(marks) { <Thumbnail marks={marks} patches={waiting}/> }
        <div class="stack">
          <p class="bubble open">"The 4 4 fits exactly, so start there!"</p>
          <p class="bubble waiting"><Icon name={icons.lock}/>" 16 squares left to mark"</p>
        </div>
      </div>
    </div>
    <SignInForm/>
  </main>
}
