// The organizer adds accounts, and hands out their tokens.
import error
import json { Json }
import sql { Row }
import server/auth
import server/db { Page, Tx }
import server/http { Created }
import server/row
import server/verbs { Verbs }
import ./access { Organizer, Role }
import ./api { Added, Name, Paging }
import ./catalog
import ./turns

pub fn add_routes(edit router: access.Router) {
  router.read("GET /accounts", list_accounts)
  router.change("POST /accounts", add_account)

  // A token is never stored, so a retry can't be sent the same one. It gets a new one.
  router.change("POST /accounts/:id/token", replace_token, key: :ignored)
}

data Account is Json, Row { id: Int, name: Text, role: Role, region_id: Int? }

fn list_accounts(organizer: Organizer, paging: Paging) -> Page<Account> {
  db.page<Account>(access.accounts_for(organizer), "id", paging.page())
}

data NewAccount is Json { name: Name, role: Role, region_id: Int? }

fn add_account(organizer: Organizer, edit outer: Tx, new: NewAccount) -> Created<Added> {
  if (new.role == :volunteer) != (new.region_id is not none) {
    fail error.bad_request("A volunteer needs a region_id, and nobody else has one.")
  }

  turns.change(edit outer, http.caller_of_staff(organizer), (tx, turn) => {
    if new.region_id is some(id) { catalog.check_region(edit tx, id) }
    Created(row.required(tx.execute_one<Added>("""
      insert into {turn.accounts(organizer)} (name, role, region_id)
      values ({new.name}, {new.role}, {new.region_id}) returning id
      """)))
  })
}

// The account's last token stops working. `must_change` fails with 404 if no row matches.
fn replace_token(organizer: Organizer, edit outer: Tx, id: Int) -> http.Response {
  if id == access.organizer_id {
    fail error.conflict("Change ORGANIZER_TOKEN and restart instead.", code: "token_is_a_setting")
  }

  token = auth.new_token()
  turns.change(edit outer, http.caller_of_staff(organizer), (tx, turn) => {
    tx.must_change(
      "update {turn.accounts(organizer)} set token_hash = {token.hash} where id = {id}"
    )
  })

  http.json_with_token(201, "token", token)
}
