import browser
import ./paint/backdrop { Backdrop }
import ./paint/brush
import ./paint/lens { Lens }
import ./rules/pools

var eye_x = 0
var distortion = 100
var number = 0

fn animate(canvas: HTMLCanvasElement) {
  var scenery = Backdrop()
  loop {
    _ = await Window.next_frame()
    pen = brush.pen_for(canvas, 1000) else return
    scenery.paint(pen, pools.all[@number], Lens {
      eye_x: F64(@eye_x),
      distortion: F64(@distortion) / 100.0,
    })
  }
}

view Page() {
  <main>
    <canvas role="img" aria-label="The pool" on.mount={await animate(element)}></canvas>
    <input type="range" aria-label="Position" min="-480" max="480" value={edit @eye_x}/>
    <input type="range" aria-label="Distortion" min="0" max="100" value={edit @distortion}/>
    <input type="range" aria-label="Pool" min="0" max="8" value={edit @number}/>
  </main>
}
