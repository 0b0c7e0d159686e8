// A proof can't see what a statement does, so this compares the server with a plain model of who is
// in two teams, and of which codes still let someone in.
import keys
import server/scenarios { TestClient, anonymous, as_user }
import ./access { Role }
import ./scenes { add_team, join, with_server }

with scenarios
with Keys, keys.KeyChecks = scenes.database_keys()

type Person = ann | bo | cy
type Team = displays | cameras

// Someone who has stolen a session sends it with a wrong password.
type Password = own | wrong

type Action =
  | invite(Team, Password)
  | accept(nth: u8)
  | cancel(Team)
  | set_role(Team, Person, Role, Password)
  | remove(Team, Person)
  | change_password(Password)
  | log_out

type Steps = List<(Person, Action)> where it.size <= 12

data Account { id: Text, client: TestClient, password: Text }
data Invitation { team: Team, maker: Person, acceptance: Text, is_open: Bool = true }

data Model {
  accounts: List<Account>,
  paths: List<Text>,
  roles: Map<(Team, Person), Role>,
  invitations: List<Invitation> = [],
}

fn Account.sent(self, password: Password) -> Text {
  if password is :own { @password } else { "a wrong guess" }
}

// The status for a caller who may not use an owner's route.
fn Model.refusal(self, by: Person, team: Team, password: Password = :own) -> Int? {
  role = @roles.get((team, by)) else return 404
  if role is :engineer or password is :wrong { 403 } else { none }
}

fn Model.end_invitations(edit self, ends: fn(Invitation) -> Bool) {
  for edit invitation in @invitations {
    if ends(invitation) { invitation.is_open = false }
  }
}

fn Model.membership(self, team: Team, person: Person) -> Text {
  "{@paths[Int(team)]}/members/{@accounts[Int(person)].id}"
}

// Takes the action on the server and in the model, and compares the replies.
fn Model.act(edit self, by: Person, action: Action) {
  me = copy @accounts[Int(by)]
  match action {
    :invite(team, password) => {
      body = scenes.with_password(me.sent(password))
      reply = me.client.post("{@paths[Int(team)]}/invitations", body)
      expected = @refusal(by, team, password) else 201
      expect reply.status() == expected
      if expected != 201 { return }
      @invitations.push(Invitation { team, maker: by, acceptance: scenes.acceptance_of(reply) })
    }
    :accept(nth) => {
      edit invitation = @invitations[Int(nth) % @invitations.size]
      reply = me.client.post("/invitations/accept", invitation.acceptance)
      expect reply.status() == if invitation.is_open { 200 } else { 404 }
      if invitation.is_open { _ = @roles.get_or_insert((invitation.team, by), :engineer) }
      invitation.is_open = false
    }
    :cancel(team) => {
      expected = @refusal(by, team) else 204
      expect me.client.delete("{@paths[Int(team)]}/invitations").status() == expected
      if expected == 204 { @end_invitations(invitation => invitation.team == team) }
    }
    :set_role(team, person, role, password) => {
      expected = @refusal(by, team, password)
        else if person == by { 409 } else if @roles.has((team, person)) { 204 } else { 404 }
      body = scenes.role_change(role.name, me.sent(password))
      expect me.client.put(@membership(team, person), body).status() == expected
      if expected != 204 { return }
      @roles[(team, person)] = role
      if role is :engineer { @end_invitations(invitation => invitation.team == team) }
    }
    :remove(team, person) => {
      expected = @refusal(by, team) else match @roles.get((team, person)) {
        none => 404
        some(:owner) => 409
        some(:engineer) => 204
      }

      expect me.client.delete(@membership(team, person)).status() == expected
      if expected != 204 { return }
      _ = @roles.swap_remove((team, person))
      @end_invitations(invitation => invitation.team == team)
    }
    :change_password(old_password) => {
      password = "{me.password}!"
      reply = me.client.post("/password", scenes.password_change(me.sent(old_password), password))
      expect reply.status() == if old_password is :own { 200 } else { 403 }
      if old_password is :wrong { return }
      @accounts[Int(by)] = Account {
        id: me.id,
        client: as_user(by.name).with_login(reply),
        password,
      }

      @end_invitations(invitation => invitation.maker == by)
    }
    :log_out => {
      expect me.client.post("/logout", "").status() == 204
      @accounts[Int(by)].client = scenes.log_in(by.name, me.password)
    }
  }
}

fn Model.compare_members(self, team: Team) {
  owner = Person.all.first_where(person => @roles.get((team, person)) is some(:owner))
    else panic("a team always has an owner")
  listed = @accounts[Int(owner)].client.get("{@paths[Int(team)]}/members")
  people = Person.all.filter(person => @roles.has((team, person)))
  expect listed.int_at("items.size") == people.size
  for at, person in people {
    expect listed.text_at("items.{at}.name") == person.name
    expect Role.from_name(listed.text_at("items.{at}.role")) == @roles.get((team, person))
  }
}

fn new_model() -> Model {
  accounts = Person.all.map(person => {
    joined = anonymous().post("/join", scenes.login_of(person.name))
    Account {
      id: joined.text_at("id"),
      client: as_user(person.name).with_login(joined),
      password: scenes.password_of(person.name),
    }
  })

  Model {
    paths: Team.all.map(team => add_team(accounts[Int(Person.ann)].client, team.name)),
    roles: Map.of(Team.all, team => ((team, Person.ann), Role.owner)),
    accounts,
  }
}

// Most steps would be refused by a team of one. These leave two owners with invitations open.
const first_steps: List<(Person, Action)> = [
  (:ann, :invite(:displays, :own)),
  (:bo, :accept(0)),
  (:ann, :set_role(:displays, :bo, :owner, :own)),
  (:bo, :invite(:displays, :own)),
  (:cy, :accept(1)),
  (:ann, :invite(:displays, :own)),
  (:ann, :invite(:cameras, :own)),
  (:bo, :invite(:displays, :own)),
]

test "a team has only those who were let in, and a code works until something ends it" (
  steps: Steps,
) {
  set_time_limit(120s)
  with_server(() => {
    var model = new_model()
    for (by, action) in first_steps + steps { model.act(by, action) }
    for team in Team.all { model.compare_members(team) }

    eve = join("eve")
    for invitation in model.invitations {
      status = eve.post("/invitations/accept", invitation.acceptance).status()
      expect status == if invitation.is_open { 200 } else { 404 }
    }
  })
}
