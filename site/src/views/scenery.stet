// The parts of the map that are only there to be looked at.
import ./geography { nudge, plots, point_of }

pub view Countryside(map: Int) {
  <g aria-hidden="true">
    <rect width={geography.width} height={geography.height} fill="#cfdca6"/>
    <path class="meadow" d="M0 150Q170 90 330 190T800 130V300Q600 360 420 290T0 340Z"/>
    <path class="meadow" d="M0 490Q220 430 400 510T800 470V720H0Z"/>
    <path class="sea" d="M-9 640Q60 690 200 684T400 640Q440 684 600 686T809 636V729H-9Z"/>
    <path class="waves" d="M60 700q8 6 16 0t16 0M300 702q8 6 16 0t16 0M700 702q8 6 16 0t16 0"/>
    <g transform="translate(404 690)">
      <path d="M-22 0h44l-8 11h-28z" fill="#20355a"/>
      <path d="M1-3v-32l20 32zM-2-3v-24l-15 24z" fill="#b5502a"/>
    </g>
    // No road crosses the ground that's straight above a place, or straight below it.
    for place, plot in plots key place {
      at = point_of(map, place)
      if plot.row < 3 and 0 < plot.column < 6 {
        <Landmark x={at.x} y={at.y + 112} choice={nudge(map, 50 + place, 2)}/>
      }
      if plot.row == 2 and plot.column is 0 | 6 {
        <Landmark
          x={at.x + (plot.column - 3) * 12}
          y={at.y + 140}
          choice={nudge(map, 70 + place, 2)}
        />
      }
    }
  </g>
}

view Landmark(x: Int, y: Int, choice: Int) {
  <g transform="translate({x} {y})">
    match choice {
      0 => {
        <path d="M-9 12l3-26h12l3 26z" fill="#f1e6cc" stroke="#8a7a58"/>
        <path d="M-16-30l32 32M16-30l-32 32" stroke="#8a6a48" stroke-width="4"/>
      }
      1 => {
        <Sheep x={-13} y={-6}/>
        <Sheep x={12} y={6}/>
      }
      2 => {
        <ellipse rx="25" ry="12" fill="#a6cbd2" stroke="#b4c68a" stroke-width="3"/>
        <path d="M17 3v-17M22 4l3-15M13 5l-3-13" stroke="#6f9150" stroke-width="2"/>
      }
      else => {
        <Tree x={0} y={-8}/>
        <Tree x={-16} y={2}/>
        <Tree x={15} y={4}/>
      }
    }
  </g>
}

view Tree(x: Int, y: Int) {
  <g transform="translate({x} {y})">
    <path d="M0 0v11" stroke="#8a6a48" stroke-width="3"/>
    <circle cy="-5" r="10" fill="#8fb069" stroke="#7a9c57"/>
  </g>
}

view Sheep(x: Int, y: Int) {
  <g transform="translate({x} {y})">
    <path d="M-4 3v7M4 3v7" stroke="#5c5144" stroke-width="2"/>
    <ellipse rx="9" ry="6" fill="#fffaf0"/>
    <circle cx="9" cy="-3" r="3.5" fill="#5c5144"/>
  </g>
}

// A few buildings that stand on a village's name. `style` picks one of three skylines.
pub view Skyline(style: Int) {
  <g transform="translate(0 -13)">
    match style % 3 {
      0 => {
        <path class="wall" d="M-8 0v-28h16v28z"/>
        <path class="slate" d="M-10-28l10-22 10 22z"/>
        <circle class="door" cy="-19" r="3"/>
      }
      1 => {
        <path class="wall" d="M-10 0v-40h5v4h3v-4h4v4h3v-4h5v40z"/>
        <path class="door" d="M-3-20v-6a3 3 0 0 1 6 0v6z"/>
      }
      else => <circle cy="-24" r="15" fill="#6f9a55" stroke="#56793f"/>
    }
    <Cottage x={-21} is_slate={style % 2 == 0}/>
    <Cottage x={21} is_slate={style % 4 == 1}/>
  </g>
}

pub view Farmhouse() {
  <g transform="translate(0 -13) scale(1.6)">
    <path class="wall" d="M5-24v-8h4v8z"/>
    <Cottage x={0} is_slate={true}/>
  </g>
}

view Cottage(x: Int, is_slate: Bool) {
  <g transform="translate({x} 0)">
    <path class="wall" d="M-14 0v-15h28v15z"/>
    <path class={if is_slate { "slate" } else { "tiles" }} d="M-17-15l6-12h22l6 12z"/>
    <path class="door" d="M-8 0v-10h6v10zM3-5v-5h6v5z"/>
  </g>
}

pub view Bicycle() {
  <g class="bicycle">
    <circle r="25" fill="#20355a" stroke-width="3"/>
    <circle cx="-10" cy="5" r="7"/>
    <circle cx="10" cy="5" r="7"/>
    <path d="M-10 5l5-10h12l-8 10zM-1 5l-5-14m-3 0h6M10 5L5-11h5"/>
  </g>
}
