// Explains the game, with a small picture whose counts are worked out by the game's own rules.
import widgets/dialog { Dialog }
import ../rules/day
import ../rules/geometry { Point }
import ../rules/needle { Needle }
import ../rules/score { Part }
import ../rules/thread { Thread }

// A wave that grows tighter from left to right.
const wave_points = List.filled_by(401, i => {
  along = F64(i) / 400.0
  swing = 190.0 * (9.0 * along + 62.0 * along.powi(4)).sin()
  Point { x: 100 + 9 * i, y: 330 + swing.to_int_clamped() }
})

const sample_needles = [
  Needle { middle: Point { x: 600, y: 220 }, angle: 10 },
  Needle { middle: Point { x: 1250, y: 330 }, angle: 150 },
  Needle { middle: Point { x: 2300, y: 330 }, angle: 165 },
  Needle { middle: Point { x: 3300, y: 330 }, angle: 10 },
]

view Sample() {
  wave = Thread.through(wave_points)

  <svg
    class="sample"
    viewBox="0 40 3800 720"
    role="img"
    aria-label="Four needles on a wavy thread. The tighter the wave, the more crossings."
  >
    <polyline points={wave_points.map(point => "{point.x},{point.y}").join(" ")}/>
    for i, lying in sample_needles key i {
      segment = lying.segment()
      <line x1={segment.from.x} y1={segment.from.y} x2={segment.to.x} y2={segment.to.y}/>
      <circle cx={lying.middle.x} cy="650" r="75"/>
      <text x={lying.middle.x} y="650">{wave.crossings(lying)}</text>
    }
  </svg>
}

pub view Help(on.close) {
  <Dialog class="paper light" aria-label="How it works" on.close={on.close()}>
    // Otherwise the focus would start at the only button, and scroll to the end.
    <h2 tabindex="-1" autofocus>"How it works"</h2>
    <p>
      "You never see the thread until you've guessed. All you have is how often it crosses each needle."
    </p>
    <Sample/>
    <dl class="explained">
      <dt>"Length"<small>"{Part.length.most} points"</small></dt>
      <dd>
        "Twice the thread gives twice the crossings, whatever its shape. That's Buffon's needle. Each patch is estimated by itself and weighted by its area, so heaping needles on a crowded corner doesn't inflate the total. A patch with no needles is unknown, and you'll have to allow for it. Looking again only where it's bright pulls the total down, because counts that were high by luck get corrected and those that were low don't. Looking again only where it's dark pushes it up. So give every patch at least four needles first."
      </dd>
      <dt>"Grain"<small>"{Part.grain.most} points"</small></dt>
      <dd>
        "This is the way that the thread runs on average. Needles along it are crossed least. To find it, throw needles one way, and then two other ways on the same patches, all about 60° apart. One way alone will misjudge the length."
      </dd>
      <dt>"Knot"<small>"{Part.knot.most} points"</small></dt>
      <dd>
        "This is the circle, 8 cm across, that has the most thread in it. Look for a cluster of bright needles."
      </dd>
      <dt>"The cut"</dt>
      <dd>
        "The page asks before it cuts a ribbon that's under half of the length that the needles say, or over one and a half times it once no patch is unknown. Being asked costs nothing. The question goes by your needles alone, so it's only as right as they are."
      </dd>
      <dt>"A day's work"<small>"{day.most_points} points"</small></dt>
      <dd>
        "This is one thread of each kind, in order, with no going back. The six share {day.handfuls} handfuls, and none may take more than its kind allows. Whatever you throw now, you won't have later, and unspent handfuls earn nothing. The total counts toward your best only if you hadn't seen any of the six."
      </dd>
    </dl>
    <footer><button class="primary" on.click={on.close()}>"Back to the cloth"</button></footer>
  </Dialog>
}
