// What the tests of the rules share. Those of the page share page_helpers.tests.
import ./drafts { Draft }
import ./gazetteer { Gazetteer }
import ./geometry/globe { Position }
import ./landmark_sheet { read_landmarks }

// On the equator a hundredth of a degree is 1,113.2 m east, or 1,105.7 m north.
pub const equator_table = """
  name,other names,kind,latitude,longitude,radius,from,to
  Ashby,,village,0.000000,0.000000,500,,
  Newton,,village,0.000000,0.100000,300,,
  Newton,,village,0.500000,0.500000,300,,
  Ashby Mill,Tuck's Mill,,0.002000,0.000000,50,1800,1890
  Far Mill,,,0.500000,0.000000,50,1880,
  Mill Pond,,,0.010000,0.010000,100,,
  North Adams,,town,0.200000,0.000000,400,,
  Adams,,town,0.100000,0.000000,400,,
  Three Mile Cross,,,0.000000,-0.050000,20,,
  St. Mary's (ruin),,church,-0.030000,0.000000,20,,1850
  Wessex,,county,0.000000,0.000000,4000,,
  """

pub fn gazetteer_of(table: Str) -> Gazetteer {
  Gazetteer(read_landmarks(Draft.pasted(table)).entries.map(entry => entry.landmark()))
}

pub const equator = gazetteer_of(equator_table)

// A line of a table of landmarks. `cells` are those that come before its position.
pub fn landmark_row(cells: Str, position: Position, radius: Int, decimals: Int = 9) -> Text {
  "\n{cells},{position.latitude.to_fixed(decimals)},{position.longitude.to_fixed(decimals)},{radius}"
}

// Lets a generated byte choose.
pub fn one_of<T: Copy>(choices: [T], pick: u8) -> T { choices[Int(pick) % choices.size] }
