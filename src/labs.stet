// Setting up a lab, with its first manager.
import error
import json { Json }
import settings
import sha256
import server/account { Password }
import server/http { Anyone, Request, Response }
import server/members
import server/rate
import server/verbs { Verbs }
import ./access
import ./database { accounts }
import ./sessions

pub fn add_routes(edit router: http.Router<Text>) {
  router.with(members.slow, group => group.write("POST /labs", create_lab))
}

// The operator's secret, without which nobody can set up a lab. Comparing hashes keeps the time
// that a comparison takes from giving the code away.
pub data SetupCode { hash: [u8; 32] }

pub fn SetupCode.new(code: [u8]) -> SetupCode { SetupCode { hash: sha256.sha256(code) } }

type SetupAttempts {}

SetupAttempts is http.Limit {
  rate = rate.Rate { name: "lab_setups", n: 60, per: 1h, burst: 60 }
}

type LabName = Text where 1 <= it.char_count() <= 200
data NewLab is Json { setup_code: Text, lab: LabName, name: Text, password: Password }

fn create_lab(_: Anyone<SetupAttempts>, request: Request, new: NewLab) -> Response {
  if SetupCode(new.setup_code).hash != settings.Given<SetupCode>.get().hash {
    fail error.new(403, "That isn't the setup code.", code: "bad_code")
  }

  login = members.Login(new.name, new.password)
  members.sign_up_and_log_in(request, login, accounts, (tx, founder) => {
    access.create_lab(edit tx, founder, new.lab)
    sessions.welcome(201, founder.id)
  })
}
