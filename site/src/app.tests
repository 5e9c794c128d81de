// The page's clock starts on Monday 1 March 2027, and a first visit opens on the sample lodge.
import test_tabs { css, open_tab }

with test_tabs

test "the queue shows what each request would earn or lose" {
  tab = open_tab("/")
  expect tab.texts(css(".queue li")) == [
    "Nora Bell −$380 2 guests · 5–8 Mar 4 extra runs",
    "Camila Souza +$1,320 3 guests · 3–7 Mar no extra runs",
    "Rosa Quispe No seats 4 guests · 10–14 Mar",
    "Ingrid Haugen −$190 1 guest · 11–14 Mar 2 extra runs",
    "Piet de Vries +$280 4 guests · 15–18 Mar 4 extra runs",
  ]
}
