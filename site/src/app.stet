import ./joke { Joke }
import ./picture { Picture }
import ./point { poster_size }
import ./poster

const sample = Joke { said: "No trouble at all", meant: "This took three days" }

view Page() {
  <main>
    <svg
      class="poster"
      viewBox="0 0 {poster_size} {poster_size}"
      role="img"
      aria-label="The poster"
    >
      <poster.Drawing picture={Picture(sample.opening(), none)}/>
    </svg>
  </main>
}
