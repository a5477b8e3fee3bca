import keys
import tasks
import server/scenarios { Reply }
import ./despike
import ./helpers/callers { add_colleague, new_lab }
import ./helpers/scenes { test_keys, with_server }

with scenarios, keys.Keys, KeyChecks = test_keys()

const path: Str = "/cruises/jan/settings"

test "a cruise starts with the default settings, and a change keeps the others" {
  with_server(() => {
    (ann, other) = (new_lab("ann"), new_lab("other"))
    expect ann.post("/cruises", `{"code":"jan"}`).status() == 201
    expect ann.post("/cruises", `{"code":"jan"}`).status() == 409
    expect ann.get("/cruises").json_at("items") == `[{"code":"jan"}]`
    expect json.decode<Settings>(ann.get(path).body) == Settings {}
    expect other.get(path).status() == 404 and other.patch(path, `{}`).status() == 404

    // Two scientists each change a setting at the same moment.
    scientists = [ann, add_colleague(ann, "bo", "scientist")]
    changes = [`{"bin_size":0.5}`, `{"despike":{"neighbours":4}}`]
    expect tasks.map_index(2, i => scientists[i].patch(path, changes[i]).status()) == [200, 200]
    changed = json.decode<Settings>(ann.get(path).body)
    expect changed == Settings { bin_size: 0.5, despike: despike.Limits { neighbours: 4 } }
  })
}

test "a setting that's out of range or misspelled changes nothing" {
  with_server(() => {
    ann = new_lab("ann")
    _ = ann.post("/cruises", `{"code":"jan"}`)
    for change in [
      `{"bin_size":0}`,
      `{"min_scans":0}`,
      `{"min_scans":null}`,
      `{"inversion_threshold":-0.01}`,
      `{"despike":{"neighbours":0}}`,
      `{"despike":{"max_temperature_jump":0}}`,
      `{"downcast":{"soak_depth":-1}}`,
      `{"downcast":{"soak_depth":10000.000001}}`,
      `{"downcast":{"min_conductivity":-0.000001}}`,
      `{"downcast":{"min_conductivity":9.1}}`,
      `{"downcast":{"enabled":null}}`,
      `{"downcast":{"enable":true}}`,
      `{"bin_size":2,"minscans":1}`,
    ] {
      expect ann.patch(path, change).status() == 400
    }

    expect json.decode<Settings>(ann.get(path).body) == Settings {}
  })
}

fn codes(page: Reply) -> List<Text> {
  List.filled_by(page.int_at("items.size"), at => page.text_at("items.{at}.code"))
}

test "cruises and vessels are listed by code, a page at a time" {
  with_server(() => {
    ann = new_lab("ann")
    (list, first, second, third) =
      each(("/cruises", "feb", "jan", "mar"), ("/vessels", "gull", "skua", "tern"))
    for code in [third, second, first] {
      expect ann.post(list, json.object().put("code", code).finish()).status() == 201
    }

    page = ann.get("{list}?limit=2")
    expect codes(page) == [first, second]
    last_page = ann.get("{list}?limit=2&after={page.text_at("next")}")
    expect codes(last_page) == [third] and not last_page.contains(`"next"`)

    expect codes(ann.get("{list}?limit=500")) == [first, second, third]
    for query in ["limit=0", "limit=501", "after=x"] {
      expect ann.get("{list}?{query}").status() == 400
    }
  })
}
