// The campsite, with everything in it.
import ./camp
import ./campsite { height, width }
import ./fabric_view { Fabric }
import ./frame_view { CordLine, Frame, Outline }
import ./scenery { Scenery }

pub view Picture() {
  <svg id="campsite" viewBox="0 0 {width} {height}" role="group" aria-label="The campsite">
    <Scenery/>
    if camp.tent.has_fabric {
      <Fabric panels={camp.panels} drawn={camp.sketch.places()} places={camp.tent.poles.places}/>
    }
    <Outline sketch={camp.sketch}/>
    <g class="frame"><Frame sketch={camp.sketch} places={camp.tent.poles.places}/></g>
    for cord in camp.tent.cords.tied { <CordLine cord={cord} places={camp.tent.poles.places}/> }
  </svg>
}
