// The picture of the laboratory.
import ./camera
import ./furniture { Pusher, Table }
import ./physics { Pose }
import ./room { Room }
import ./round { Setup }
import ./station { Station }
import ./toast { Toast }
import ./vector { Vector }

pub view Scene(setup: Setup) {
  frame = camera.frame(setup)

  <svg
    class="scene"
    viewBox={frame.view_box()}
    preserveAspectRatio="xMidYMax meet"
    role="img"
    aria-label="The laboratory"
  >
    <Room frame={frame} lanes={setup.stations.size}/>
    for lane in reverse 0..setup.stations.size {
      <Lane lane={lane} station={setup.stations[lane]}/>
    }
  </svg>
}

view Lane(lane: Int, station: Station) {
  center = Vector { x: -0.1, y: -station.height() - station.bread.thickness() / 2.0 }

  <g class="lane-{lane}" transform="translate({camera.written(camera.lane_origin(lane))})">
    <Table height_cm={station.height_cm}/>
    <Pusher height_cm={station.height_cm} x={-10.0 - F64(station.bread.length_cm) / 2.0}/>
    <Toast bread={station.bread} pose={Pose { center }}/>
  </g>
}
