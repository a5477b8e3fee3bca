import keys
import server/scenarios { Reply }
import ./helpers/callers { add_colleague, lab_at_sea }
import ./helpers/requests { add_cast, upload_cast }
import ./helpers/samples { header, sample_cast, scans_in }
import ./helpers/scenes { test_keys, with_server }

with scenarios, keys.Keys, KeyChecks = test_keys()

fn places(list: Reply) -> List<Text> {
  json.decode<List<Cast>>(list.json_at("items")).map(cast => "{cast.station}/{cast.number}")
}

test "a cruise's casts are listed by station and number, a page at a time" {
  with_server(() => {
    (ann, ship) = lab_at_sea("ann")
    for (station, number) in [("B2", 1), ("A1", 10), ("A1", 9)] {
      _ = upload_cast(ship, station, number)
    }

    expect places(ann.get("/cruises/jan/casts")) == ["A1/9", "A1/10", "B2/1"]
    expect places(ann.get("/cruises/jan/casts?station=B2")) == ["B2/1"]
    next = ann.get("/cruises/jan/casts?limit=2").text_at("next")
    expect places(ann.get("/cruises/jan/casts?after={next}")) == ["B2/1"]

    expect ann.get("/cruises/feb/casts").status() == 404
    _ = ann.post("/cruises", `{"code":"feb"}`)
    expect places(ann.get("/cruises/feb/casts")).is_empty()
  })
}

test "the profile that's shown is exactly the one that was made" {
  with_server(() => {
    (ann, ship) = lab_at_sea("ann")
    _ = upload_cast(ship, "A1", 1, "{header}{"7,10,3.5\n".repeat(3)}")
    shown = ann.get(add_cast(ship, "A1", 2))
    made = profile.process(scans_in(sample_cast), Settings {})
    expect json.decode<List<Level>>(shown.json_at("profile")) == made.levels
    expect shown.json_at("cast.settings") == json.encode(Settings {})
  })
}

test "only the lab sees a cast, and only its manager deletes one" {
  with_server(() => {
    ((ann, ship), (other, _)) = (lab_at_sea("ann"), lab_at_sea("other"))
    bo = add_colleague(ann, "bo", "scientist")
    path = add_cast(ship, "A1", 1)
    expect places(other.get("/cruises/jan/casts")).is_empty()
    expect other.get(path).status() == 404 and other.delete(path).status() == 404
    expect bo.get(path).status() == 200 and bo.delete(path).status() == 403

    expect ann.delete(path).status() == 204 and ann.get(path).status() == 404
    expect upload_cast(ship, "A1", 1).status() == 201
  })
}
