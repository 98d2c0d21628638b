import ./easel
import ./game

view Page() {
  <main on.mount={await easel.keep_drawing()}>
    <h1>"A Letter in the Rain"</h1>
    <button on.click={game.throw()}>"Throw it"</button>
    <canvas id="sky" role="img" aria-label="The plane, over the town"></canvas>
    <canvas id="flat-copy" role="img" aria-label="The letter, unfolded"></canvas>
  </main>
}
