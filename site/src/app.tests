// A page test begins on 1 March 2027. The codes that these tests expect were worked out apart from
// the page.
import test_tabs { css, open_tab, wait }

with test_tabs

test "the sample tag shows its code, and what each part stands for" {
  tab = open_tab("/")
  expect tab.texts(css(".sample .code")) == ["P-P1-0K-M"]
  expect tab.texts(css(".sample .details span"))
    == ["Pool", "No. 19", "1 Mar 2027", "Keep to 30 May 2027"]
  expect tab.texts(css(".key dt")) == ["P", "P1", "0K", "M"]
  expect tab.texts(css(".key dd")) == ["Pool", "1 Mar 2027", "Item 19", "Check"]
}

test "another tag comes from another place" {
  tab = open_tab("/")
  tab.click("Another tag")
  expect tab.texts(css(".sample .where")) == ["Front desk"]
  expect tab.texts(css(".key .place dt")) == ["F"]
}

test "a page that's left open overnight moves on to the next day" {
  tab = open_tab("/")
  wait(15h)
  expect tab.texts(css(".sample .code")) == ["P-P2-0K-J"]
}
