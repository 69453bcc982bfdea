// Whatever someone has typed has to be readable on a phone.
import test_tabs { BrowserTab, css }
import server/scenarios { TestClient }
import ../share/details { Details }
import ./cast { high_street, tonight }
import ./main { play }
import ./question { pipe_details }

with scenarios, test_tabs

const phone_width = 390

fn on_phone(person: TestClient, address: Str) -> BrowserTab {
  tab = person.open_tab(address)
  tab.resize(phone_width, 844)
  tab
}

test "a place with no spaces can be read on the question's screen and on the desk" {
  set_time_limit(2m)
  play(() => {
    team = high_street()
    place = "L01_SalesFloor_GridC4_to_GridD7_RearWall_Bay12_drawing_A2041_revC_detail_7_left"
    id = team.ask(Details { ..pipe_details(tonight), place })
    tab = on_phone(team.fay, each("/questions/{id}", "/"))
    reference = css("span", text: "High Street · Q1 · {place}")
    box = tab.bounding_box(reference)
    expect box.x >= 0.0 and box.x + box.width <= F64(phone_width)
    expect not tab.overflows_horizontally(reference) and not tab.overflows_horizontally(css("html"))
  })
}
