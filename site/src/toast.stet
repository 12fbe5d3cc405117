// A slice is drawn as a stack of outlines, which gives it a crust from every angle.
import ./camera { shows_butter, slice_transform }
import ./physics { Pose }
import ./station { Bread }

const outline = "M-.38 .48Q-.44 .48-.44 .42V-.12C-.58-.22-.52-.5-.26-.5Q0-.55 .26-.5"
  + "C.52-.5 .58-.22 .44-.12V.42Q.44 .48 .38 .48Z"

const spread = "M-.3-.14C-.42-.34-.2-.42-.04-.37C.14-.44 .42-.36 .31-.13C.27 0 .38 .14 .31 .28"
  + "C.26 .42 .1 .32 0 .36C-.16 .42-.36 .36-.32 .18C-.28 .06-.26-.04-.3-.14Z"

const crust_layers = 5

pub view Toast(bread: Bread, pose: Pose) {
  is_buttered = shows_butter(pose)
  length = F64(bread.length_cm)
  near_side = bread.thickness() * (if is_buttered { 50.0 } else { -50.0 })

  <g class="slice">
    for layer in 0..crust_layers {
      lift = near_side * (2.0 * F64(layer) / F64(crust_layers) - 1.0)
      <path class="side" d={outline} transform={slice_transform(pose, length, lift)}/>
    }
    <g class="top" transform={slice_transform(pose, length, near_side)}>
      <Side is_buttered={is_buttered}/>
    </g>
  </g>
}

// One side of a slice, in a unit square around the origin.
pub view Side(is_buttered: Bool) {
  <path class="crumb" class.dry={not is_buttered} d={outline}/>
  if is_buttered {
    <path class="butter" d={spread}/>
    <path class="shine" d="M-.25-.25Q-.21-.32-.11-.29"/>
    <path class="mouth" d="M-.14 .1Q0 .3 .14 .1"/>
  } else {
    <path class="scorch" d="M-.34-.2L-.14-.38M-.32 .14L.2-.38M-.2 .36L.34-.18M.14 .36L.32 .18"/>
    <path class="mouth" d="M-.13 .24Q0 .06 .13 .24"/>
  }
  <path class="eyes" d="M-.14-.1v.04M.14-.1v.04"/>
}

// What a strobe light catches of a slice as it falls.
pub view Ghost(bread: Bread, pose: Pose) {
  <path
    class="afterimage"
    class.buttered={shows_butter(pose)}
    d={outline}
    transform={slice_transform(pose, F64(bread.length_cm), 0.0)}
  />
}

// The butter that's squeezed out from under a lost slice.
pub view Splat(bread: Bread, pose: Pose) {
  <g transform={slice_transform(pose, F64(bread.length_cm), bread.thickness() * 50.0)}>
    <path
      class="splat"
      d={spread + "M.42-.2h.01M-.44 .12h.01M.2 .5h.01M-.2-.5h.01M.45 .24h.01M-.26 .48h.01"}
    />
  </g>
}
