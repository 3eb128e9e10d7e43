// Follows the steps under "Getting started" in README.md.
import test_tabs { css, open_tab }
import ./page_helpers { paste_landmarks }

const landmarks = """
  name,kind,latitude,longitude,radius,from,to
  Ashby,village,52.3000,-2.9000,600 m,,
  Newton,village,52.2856,-2.8033,400 m,,
  Newton,hamlet,52.3575,-3.0261,250 m,,
  Old Mill,mill,52.2766,-2.9205,60 m,1790,1902
  New Mill,mill,52.3288,-2.7798,50 m,1868,
  """

const labels = """
  Three miles north of the mill, 1854
  Between Ashby and Old Mill
  Near Newton, 4 miles E. of Ashby
  Near the mill, 1889
  Ashby, a good way upstream
  """

test "the example gives the results that are listed for it" with test_tabs {
  tab = open_tab("/")
  paste_landmarks(tab, landmarks)
  tab.click("Add 5 landmarks")
  tab.click("Labels")
  tab.click("Add labels")
  tab.paste("Paste them here", labels)
  tab.click("Replace the 13 labels already here")
  tab.click("Add 5 labels")
  expect tab.texts(css(".labels .result"))
    == ["4,459 m", "1,817 m", "1,907 m", "Ambiguous", "Unread words"]

  for center in ["52.315965, -2.920499", "52.290483, -2.908509", "52.285600, -2.803300"] {
    expect tab.texts(css(".outcome .center")) == [center]
    tab.click("Next label")
  }
}
