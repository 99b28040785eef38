import test_tabs { css }
import server/scenarios
import ../share/fairness
import ./helpers/accounts { as_artist }
import ./main { play }

test "every sample can be published" {
  for drawing in drawings() { expect fairness.judge(drawing.picture) is :fair(_) }
}

test "an artist with no drafts can add the samples" with scenarios, test_tabs {
  play(() => {
    tab = as_artist().open_tab("/studio")
    tab.click("Add some sample drawings")
    expect tab.count(css(".tiles h2")) == 6 and tab.is_visible("Slow Morning")
  })
}
