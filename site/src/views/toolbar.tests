import test_tabs { open_tab }
import ../helpers { numbers, text_of }

test "each shade says how much light it blocks" with test_tabs {
  tab = open_tab("/")
  for (shade, percent) in [("Light", 30), ("Medium", 60), ("Deep", 90)] {
    button = "[data-tip='Blocks {percent}% of the light']"
    expect text_of(tab, button) == shade
    expect numbers(tab, "{button} .swatch i", "style") == [F64(percent) / 100.0]
  }
}
