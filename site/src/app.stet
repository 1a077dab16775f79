import ./atlas { Atlas }
import ./editor { Editor }

view Page() {
  <main class="dark">
    <header class="spread">
      <div>
        <h1>"Two Generators Drifting"</h1>
        <p class="hint">
          "Both machines play one pattern. As one slips ahead, tunes appear that neither is playing."
        </p>
      </div>
    </header>
    <Editor/>
    <Atlas/>
  </main>
}
