// A scientist corrects the station or the number that a cast was filed under.
import error
import json { Json }
import uuid { Uuid }
import server/db { Tx }
import server/http { Patch }
import server/verbs { Verbs }
import ./access { Scientist }
import ./casts { Cast, CastNumber, CastWithProfile }
import ./code { StationCode }

pub fn add_routes(edit router: http.Router<Text>) {
  // The reply has the whole profile.
  router.with(
    http.Options { cpu: casts.cpu_limit },
    group => group.change("PATCH /casts/:id", correct),
  )
}

data Place is Json { station: StationCode, number: CastNumber }

fn correct(scientist: Scientist, edit tx: Tx, id: Uuid, patch: Patch<Place>) -> CastWithProfile {
  cast = casts.find(scientist, edit tx, id)
  current = Place { station: cast.station, number: cast.number }
  wanted = patch.applied_to(current)
  if wanted != current { move_cast(scientist, edit tx, cast, wanted) }
  casts.show_cast(scientist, edit tx, id)
}

// The lab is locked, so no upload or other correction can take the place once it's found free.
fn move_cast(scientist: Scientist, edit tx: Tx, cast: Cast, to: Place) {
  occupant = tx.one<Uuid>("""
    select id from {scientist.casts()}
    where cruise = {cast.cruise} and vessel = {cast.vessel}
      and station = {to.station} and number = {to.number}
    """)
  if occupant is not none {
    fail error.conflict("Another cast has that station and number.", code: "taken")
  }

  correctable = scientist.correctable_casts()
  tx.must_change(
    "update {correctable} set station = {to.station}, number = {to.number} where id = {cast.id}"
  )

  // The ship may yet send the cast to where it was.
  tx.execute("""
    insert into {access.former_places_of(correctable).under_parent(cast.id)} (station, number)
    values ({cast.station}, {cast.number}) on conflict (cast_id, station, number) do nothing
    """)
}
