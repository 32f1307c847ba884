// A poster maker that sifts what someone would say until only what they mean is left.
import widgets/toasts
import ./controls { Controls, ReadyTimings }
import ./draft
import ./keeping { Keeping }
import ./last_take
import ./memory { Memory }
import ./poster { Poster }
import ./scenery
import ./studio
import ./words { ReadyWords, Words }

// The next person at the computer mustn't find what was meant, so nothing outlasts the tab.
claim before Storage.set(area, _, _) { area == :session }
claim never uses Storage except [memory.keep, memory.recall]

task keep_for_reload {
  restart on studio.words, draft.own_words, last_take.timing

  memory.keep(Memory {
    words: studio.words,
    own_words: draft.own_words,
    last_timing: last_take.timing,
  })
}

view Page() {
  <main class="dark" on.keydown={controls.press_key(event)}>
    <header>
      <h1>"What Stays in the Basket"</h1>
      <p>"Sift a polite announcement until only the finer truth is left."</p>
    </header>
    <section aria-labelledby="write-heading">
      <div class="row">
        <h2 id="write-heading">"Write it"</h2>
        <ReadyWords/>
      </div>
      <Words key={draft.fields_key}/>
    </section>
    <Poster/>
    <section aria-labelledby="sift-heading">
      <div class="row">
        <h2 id="sift-heading">"Sift it"</h2>
        <ReadyTimings/>
      </div>
      <Controls/>
    </section>
    <section aria-labelledby="keep-heading">
      <h2 id="keep-heading">"Keep it"</h2>
      <Keeping/>
    </section>
    <footer>
      <p>"{scenery.credit} This plain chalk basket borrows no tribe’s design."</p>
    </footer>
    <toasts.ToastList/>
  </main>
}
