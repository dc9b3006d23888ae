// Finds where a plane parts a closed surface, as links between the edges that it crosses.
//
// A clipped face runs along the plane from where it leaves the kept side to where it comes back. A
// crossing is a way out in one of its two faces and a way back in the other, so these links always
// join up into rings.

import ./geometry { Face }
import ./mesh { next, previous }

// An edge that leaves the kept side. Its far end may be on the plane.
pub data Crossing { kept: Int, dropped: Int }

// Leads from each face's way back to its way out. That's the way that a cap has to run.
pub type Links = Map<Crossing, Crossing>

// A vertex is kept if its depth is positive.
pub fn find(faces: [Face], depths: [F64]) -> Links {
  var links = Links()
  for face in faces {
    for at in 0..face.size {
      if comes_back(face, depths, at) {
        links[way_back(face, at)] = way_out(face, kept_before(face, depths, at))
      }
    }
  }

  links
}

// Says whether this corner is kept, and the one before it isn't.
pub fn comes_back(face: [Int], depths: [F64], at: Int) -> Bool {
  is_kept(depths, face[at]) and not is_kept(depths, face[previous(at, face.size)])
}

pub fn is_kept(depths: [F64], vertex: Int) -> Bool { depths[vertex] > 0.0 }

pub fn way_back(face: [Int], at: Int) -> Crossing {
  Crossing { kept: face[at], dropped: face[previous(at, face.size)] }
}

fn way_out(face: [Int], at: Int) -> Crossing {
  Crossing { kept: face[at], dropped: face[next(at, face.size)] }
}

// Goes backward round the face, to the nearest corner that's kept.
fn kept_before(face: [Int], depths: [F64], at: Int) -> Int {
  face[..at].find_last_where(corner => is_kept(depths, corner))
    else face.find_last_where(corner => is_kept(depths, corner))
    else at
}
