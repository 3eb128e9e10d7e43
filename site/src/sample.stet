// An invented valley, for the page to show until the curator has entered anything.
import ./collection { Collection }
import ./drafts { Draft }
import ./label_sheet { read_labels }
import ./landmark_sheet { read_landmarks }
import ./specimens { Label }

const landmark_table = """
  name,other names,kind,latitude,longitude,radius,from,to
  Ashcombe,,village,52.3000,-2.9000,600 m,,
  Tucker's Mill,,mill,52.2766,-2.9205,60 m,1790,1902
  Harrow Mill,,mill,52.3288,-2.7798,50 m,1868,
  Newton,,village,52.2856,-2.8033,400 m,,
  Newton,,hamlet,52.3575,-3.0261,250 m,,
  Fernley,,village,52.3593,-2.8326,450 m,,1911
  Victoria Spa,,village,52.3593,-2.8326,450 m,1911,
  Raven Hill,Ravenshill,hill,52.3288,-2.9616,700 m,,
  Blackmere,Black Mere,lake,52.3198,-2.8619,350 m,,
  St Bride's Church,St Bride's,church,52.2623,-2.8472,40 m,,
  Cold Ford,,ford,52.2802,-2.9821,30 m,,
  Ashcombe Station,,station,52.2883,-2.8751,80 m,1862,1963
  Gallows Wood,,wood,52.3611,-2.9176,500 m,,
  Wyke Parish,Wyke,parish,52.3467,-3.0349,3 km,,
  """

const label_table = """
  number|date|locality
  H-101|June 1854|Three miles north of the mill
  H-102|1887|Between Ashcombe and Fernley, in damp meadows
  H-103|12 May 1889|Near the mill
  H-104|c. 1900|About 2 mi. E. of Raven Hill; north of Ashcombe
  H-105|1931|near Newton, 4 miles E. of Ashcombe
  H-106|1876|Blackmere, a good way upstream
  H-107|1908|2 miles from Ashcombe and 2 miles from Raven Hill
  H-108|1890s|Wyke: 1½ mi. S.W. of Newton, alt. 900 ft
  H-109||1 mi N and 2 mi W of St. Bride’s. Coll. E. Marsh, 12.vi.1921
  H-110||Half a mile S. of Newton
  H-111|1874|Near Victoria Spa
  H-112|1866|3 miles from Cold Ford by road
  H-113|1849|Ashcome, 6 furlongs S.S.W.
  """

pub const sample = sample_collection()

fn sample_collection() -> Collection {
  var valley = Collection()

  // They keep no cells, so that they're the same as those that an earlier version saved.
  valley.add_labels(read_labels(Draft.pasted(label_table)).labels
    .map(it => Label { ..it, cells: [] }))
  valley.landmarks = read_landmarks(Draft.pasted(landmark_table)).entries
  valley
}
