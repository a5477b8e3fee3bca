// A lab's cruises, each with the settings by which its casts are processed.
import error
import json { AsText, Json }
import sql { Row }
import server/db { Page, Tx }
import server/http { Created, Patch }
import server/verbs { Verbs }
import ./access { Cruises, Paging, Scientist }
import ./code { CruiseCode }
import ./profile { Settings }

pub fn add_routes(edit router: http.Router<Text>) {
  router.change("POST /cruises", add_cruise)
  router.query("GET /cruises", list_cruises)
  router.query("GET /cruises/:cruise/settings", show_settings)
  router.change("PATCH /cruises/:cruise/settings", change_settings)
}

// Fails with 404 if there's no such cruise among `cruises`.
pub fn settings_of(edit tx: Tx, cruises: sql.Rows<Cruises>, cruise: CruiseCode) -> Settings {
  error.found(
    tx.one<AsText<Settings>>("select settings from {cruises} where code = {cruise}")
  ).value
}

data Cruise is Json, Row { code: CruiseCode }

fn add_cruise(scientist: Scientist, edit tx: Tx, new: Cruise) -> Created<Cruise> {
  added = tx.execute_one<Cruise>("""
    insert into {scientist.editable_cruises()} (code, settings)
    values ({new.code}, {AsText(Settings {})})
    on conflict (lab_id, code) do nothing returning code
    """)
  Created(added else fail error.conflict("A cruise has that code.", code: "taken"))
}

fn list_cruises(scientist: Scientist, edit tx: Tx, paging: Paging) -> Page<Cruise> {
  tx.page<Cruise>(scientist.cruises(), "code", paging.page())
}

fn show_settings(scientist: Scientist, edit tx: Tx, cruise: CruiseCode) -> Settings {
  settings_of(edit tx, scientist.cruises(), cruise)
}

fn change_settings(
  scientist: Scientist,
  edit tx: Tx,
  cruise: CruiseCode,
  patch: Patch<Settings>,
) -> Settings {
  settings = patch.applied_to(settings_of(edit tx, scientist.cruises(), cruise))
  tx.must_change(
    "update {scientist.editable_cruises()} set settings = {AsText(settings)} where code = {cruise}"
  )
  settings
}
