// Who is calling, and which rows they may reach. A statement takes each table from one of these
// functions, so a handler can't forget whose rows they are.

import error
import json { Json }
import keys
import sql { Row }
import server/auth
import server/db { Tx }
import server/http { SignedIn, Staff }
import server/tables
import server/verbs
import ./calendar
import ./differences { Difference, Places }
import ./span { Span }
import ./timesheets { AnswerRow }

// ## Callers

// The library knows a role by its number, and takes the last for its Staff.
pub type Role = crew | manager | payroll | admin
pub Role is Json
pub Role is Row

// The first migration adds this account.
const admin_id: Str = "1"

data TokenOwner is Row { id: Int, role: Role }

// The admin's token is a setting. Every other is stored, as its hash.
pub fn sign_in(request: http.SignInRequest, admin_token: keys.Key) -> auth.SignIn<Text> {
  proof = auth.verify_key("ADMIN_TOKEN", request.bearer(), admin_token) catch e {
    return auth.key_unavailable(e)
  }

  if proof is not none {
    return auth.by_proof_lookup(proof, _ => :found(copy admin_id, Int(Role.admin)))
  }

  auth.by_hash(request.bearer(), hash => {
    owner = Accounts.whole().find_by_token<TokenOwner>("token_hash", hash) else return :unknown
    :found("{owner.id}", Int(owner.role))
  })
}

// Anyone who's signed in. An account's role never changes.
pub check Member { pub id: Int, pub role: Role }

fn member_of(by: SignedIn<Text>) -> Member {
  Member { id: by.id.to_int() else panic("sign_in gives a row's id"), role: Role.all[by.role] }
}

pub Member is verbs.Caller<Text> {
  checks = []
  fn admit(take by: SignedIn<Text>, _given: (), edit _tx: verbs.NoDatabase) -> Member {
    member_of(by)
  }
}

fn id_in_role(by: SignedIn<Text>, role: Role) -> Int {
  member = member_of(by)
  if member.role != role { fail error.forbidden() }
  member.id
}

pub check Crew { pub id: Int }

pub Crew is verbs.Caller<Text> {
  checks = ["crew"]
  fn admit(take by: SignedIn<Text>, _given: (), edit _tx: verbs.NoDatabase) -> Crew {
    Crew { id: id_in_role(by, :crew) }
  }
}

pub check Manager { pub id: Int }

pub Manager is verbs.Caller<Text> {
  checks = ["manager"]
  fn admit(take by: SignedIn<Text>, _given: (), edit _tx: verbs.NoDatabase) -> Manager {
    Manager { id: id_in_role(by, :manager) }
  }
}

pub check Payroll { pub id: Int }

pub Payroll is verbs.Caller<Text> {
  checks = ["payroll"]
  fn admit(take by: SignedIn<Text>, _given: (), edit _tx: verbs.NoDatabase) -> Payroll {
    Payroll { id: id_in_role(by, :payroll) }
  }
}

// ## Accounts and branches

pub type Accounts {}

Accounts is tables.OfMember {
  name = "account"
  member_column = "id"
}

pub fn accounts_for_admin(admin: Staff<Text>) -> sql.Writable<Accounts, sql.Everyone> {
  Accounts.whole().for_staff(admin)
}

pub data Colleague is Json, Row { id: Int, name: Text, role: Role }

pub fn colleagues() -> sql.Rows<Colleague> { Accounts.whole().any_owner_read<Colleague>("true") }

pub fn has_role(edit tx: Tx, id: Int, role: Role) -> Bool {
  tx.find<Colleague>(colleagues(), id)?.role == role
}

pub fn check_is_crew(edit tx: Tx, id: Int) {
  if not has_role(edit tx, id, :crew) { fail error.new(404, "There's no crew member {id}.") }
}

pub type Branches {}
Branches is tables.Shared { name = "branch" }

pub fn branches() -> sql.Rows<Branches> { Branches.rows().read_only() }

pub fn branches_for_admin(_: Staff<Text>) -> sql.Writable<Branches, sql.Everyone> {
  Branches.rows()
}

// Which branches each manager runs.
pub type Postings {}
Postings is tables.Shared { name = "posting" }

pub fn postings_for_admin(_: Staff<Text>) -> sql.Writable<Postings, sql.Everyone> {
  Postings.rows()
}

fn branches_run_by(manager_id: Int) -> sql.Rows<Postings> {
  Postings.rows().where("manager_id = {manager_id}").read_only()
}

fn branch_ids_of(edit tx: Tx, manager_id: Int) -> List<Int> {
  tx.all<Int>("select branch_id from {branches_run_by(manager_id)}")
}

// Fails with 403 unless the manager runs every one of the branches.
pub fn check_runs(edit tx: Tx, manager_id: Int, branch_ids: [Int]) {
  theirs = branch_ids_of(edit tx, manager_id)
  if not branch_ids.all(id => theirs.has(id)) { fail error.forbidden() }
}

pub type Chain {}
Chain is tables.Shared { name = "chain" }

pub fn chain() -> sql.Writable<Chain, sql.Everyone> { Chain.rows() }

// ## Schedules

pub type Shifts {}

Shifts is tables.Shared {
  name = "shift"
  fixed = ["worker_id"]
}

// A posted schedule is open to the whole chain, as it would be on a kitchen's wall.
pub fn posted_shifts() -> sql.Rows<Shifts> { Shifts.rows().read_only() }

pub type Changes {}
Changes is tables.Shared { name = "shift_change" }

// package.stet lets only schedule.stet call these two.
pub fn shifts_to_change() -> sql.Writable<Shifts, sql.Everyone> { Shifts.rows() }
pub fn changes_to_record() -> sql.Writable<Changes, sql.Everyone> { Changes.rows() }

pub fn has_any_change(edit tx: Tx) -> Bool {
  tx.one<Int>("select id from {Changes.rows()} limit 1") is not none
}

pub fn own_changes(worker: Crew) -> sql.Writable<Changes, sql.Everyone> {
  Changes.rows().where("worker_id = {worker.id}")
}

pub fn changes_seen_by(member: Member) -> sql.Rows<Changes> {
  changes = Changes.rows().read_only()
  match member.role {
    :crew => changes.where("worker_id = {member.id}")
    :manager => {
      theirs = branches_run_by(member.id)
      changes.where("""
        old_branch_id in (select branch_id from {theirs})
        or new_branch_id in (select branch_id from {theirs})
        """)
    }
    :payroll => changes
    :admin => fail error.forbidden()
  }
}

pub type Requests {}

Requests is tables.Shared {
  name = "request"
  fixed = ["worker_id"]
}

pub fn own_requests(worker: Crew) -> sql.Writable<Requests, sql.Everyone> {
  Requests.rows().restrict_to("worker_id = {worker.id}")
}

// What a worker has asked of the managers, and has had no answer to. That leaves out trades.
pub fn unanswered_requests(worker_id: Int) -> sql.Rows<Requests> {
  Requests.rows()
    .where("worker_id = {worker_id} and status = 'pending' and partner_id is null")
    .read_only()
}

// The requests that the member made, or may answer.
pub fn requests_of(member: Member) -> sql.Writable<Requests, sql.Everyone> {
  match member.role {
    :crew => Requests.rows().where_any(["worker_id = {member.id}", "partner_id = {member.id}"])
    :manager => {
      theirs = branches_run_by(member.id)
      Requests.rows().where("""
        old_branch_id in (select branch_id from {theirs})
        or new_branch_id in (select branch_id from {theirs})
        """)
    }
    :payroll | :admin => fail error.forbidden()
  }
}

// How many requests, trades and explanations each worker has made on each day.
pub type Rations {}
Rations is tables.Shared { name = "ration" }

pub fn rations_of(worker_id: Int) -> sql.Writable<Rations, sql.Everyone> {
  Rations.rows().restrict_to("worker_id = {worker_id}")
}

// ## Hours and pay

pub type Stretches {}

Stretches is tables.Shared {
  name = "stretch"
  fixed = ["worker_id", "branch_id", "starts_at"]
}

pub fn own_stretches(worker: Crew) -> sql.Writable<Stretches, sql.Everyone> {
  Stretches.rows().restrict_to("worker_id = {worker.id}")
}

pub fn stretches_for_payroll(_: Payroll) -> sql.Writable<Stretches, sql.Everyone> {
  Stretches.rows()
}

pub type Corrections {}
Corrections is tables.Shared { name = "correction" }

pub fn corrections_for_payroll(_: Payroll) -> sql.Writable<Corrections, sql.Everyone> {
  Corrections.rows()
}

pub type Policies {}
Policies is tables.Shared { name = "policy" }

pub fn policies() -> sql.Rows<Policies> { Policies.rows().read_only() }

pub fn policies_for_admin(_: Staff<Text>) -> sql.Writable<Policies, sql.Everyone> {
  Policies.rows()
}

pub type Wages {}
Wages is tables.Shared { name = "wage" }

pub fn wages_for_payroll(_: Payroll) -> sql.Writable<Wages, sql.Everyone> { Wages.rows() }

// The first wage has no first day, so that there's a wage for any minute that can be worked.
pub fn starting_wage(_: Staff<Text>, worker_id: Int, hourly_cents: Int) -> sql.Statement {
  """
    insert into {Wages.rows()} (worker_id, from_day, hourly_cents)
    values ({worker_id}, '0001-01-01', {hourly_cents})
    """
}

pub type Settlements {}
Settlements is tables.Shared { name = "settlement" }

pub fn settlements_for_payroll(_: Payroll) -> sql.Writable<Settlements, sql.Everyone> {
  Settlements.rows()
}

pub type Explanations {}
Explanations is tables.Shared { name = "explanation" }

// An explanation has a part for each difference that it covered.
pub type Parts {}
Parts is tables.Shared { name = "explanation_part" }

pub fn explanations_to_record(caller: Explainer) -> sql.Writable<Explanations, sql.Everyone> {
  Explanations.rows()
    .restrict_to("worker_id = {caller.worker_id} and made_by = {caller.viewer.member.id}")
}

pub fn parts_to_record(_: Explainer) -> sql.Writable<Parts, sql.Everyone> { Parts.rows() }

pub type Weeks {}
Weeks is tables.Shared { name = "week" }

pub fn weeks() -> sql.Rows<Weeks> { Weeks.rows().read_only() }
pub fn weeks_for_payroll(_: Payroll) -> sql.Writable<Weeks, sql.Everyone> { Weeks.rows() }

pub type Payslips {}
Payslips is tables.Shared { name = "payslip" }

pub fn payslips_to_issue(_: Payroll) -> sql.Writable<Payslips, sql.Everyone> { Payslips.rows() }

pub fn payslips_seen_by(member: Member) -> sql.Rows<Payslips> {
  match member.role {
    :crew => Payslips.rows().where("worker_id = {member.id}").read_only()
    :payroll => Payslips.rows().read_only()
    :manager | :admin => fail error.forbidden()
  }
}

pub fn Member.sees_pay_of(self, worker_id: Int) -> Bool { @role == :payroll or @id == worker_id }

// Crew members whose pay is worked out for the caller. Anything that it's worked out from is read
// through one. The caller may see all of that, unless the scope comes from a Viewer, an Explainer
// or a BranchReader.
pub check PayScope { pub worker_ids: List<Int> }

pub fn pay_of(edit tx: Tx, member: Member, worker_id: Int) -> PayScope {
  claim if succeeds { result.worker_ids == [worker_id] }
  claim if succeeds { member.role == :payroll or member.id == worker_id }

  if not member.sees_pay_of(worker_id) { fail error.forbidden() }
  check_is_crew(edit tx, worker_id)
  PayScope { worker_ids: [worker_id] }
}

pub fn pay_for_payroll(edit tx: Tx, payroll: Payroll, worker_id: Int) -> PayScope {
  pay_of(edit tx, Member { id: payroll.id, role: :payroll }, worker_id)
}

fn batch_of(edit tx: Tx, people: sql.Rows<Colleague>, after_id: Int) -> PayScope {
  worker_ids = tx.all<Int>("""
    select id from {people} where role = {Role.crew} and id > {after_id} order by id limit 200
    """)
  PayScope { worker_ids }
}

// The next batch of the chain's crew, in order of id.
pub fn crew_after(edit tx: Tx, _: Payroll, after_id: Int) -> PayScope {
  batch_of(edit tx, colleagues(), after_id)
}

pub fn PayScope.settlements(self) -> sql.Rows<Settlements> {
  Settlements.rows().where("worker_id = any({@worker_ids})").read_only()
}

pub fn PayScope.explanations(self) -> sql.Rows<Explanations> {
  Explanations.rows().where("worker_id = any({@worker_ids})").read_only()
}

// The parts of the week's explanations. One explanation can have a part for each minute of a day,
// so this leaves out those that the same side has since answered again, which can never stand.
pub fn PayScope.answers(self, week: Span) -> sql.Rows<AnswerRow> {
  """
    select distinct on (
        worker_id, made_by = worker_id, part.starts_at, part.ends_at, scheduled_branch_id, worked_branch_id)
      worker_id, explanation_id, made_by, answer,
      part.starts_at, part.ends_at, scheduled_branch_id, worked_branch_id
    from {@explanations()} whole join {Parts.rows()} part on part.explanation_id = whole.id
    where whole.starts_at >= {calendar.moment_of(week.start)}
      and whole.starts_at < {calendar.moment_of(week.end)}
    order by worker_id, made_by = worker_id, part.starts_at, part.ends_at,
      scheduled_branch_id, worked_branch_id, explanation_id desc
    """
}

pub fn PayScope.changes(self) -> sql.Rows<Changes> {
  Changes.rows().where("worker_id = any({@worker_ids})").read_only()
}

pub fn PayScope.stretches(self) -> sql.Rows<Stretches> {
  Stretches.rows().where("worker_id = any({@worker_ids})").read_only()
}

pub fn PayScope.wages(self) -> sql.Rows<Wages> {
  Wages.rows().where("worker_id = any({@worker_ids})").read_only()
}

pub fn PayScope.payslips(self) -> sql.Rows<Payslips> {
  Payslips.rows().where("worker_id = any({@worker_ids})").read_only()
}

pub fn PayScope.corrections(self) -> sql.Rows<Corrections> {
  Corrections.rows().where("worker_id = any({@worker_ids})").read_only()
}

// ## Unexplained differences

// Someone who has a list of them, and the branches that they run.
pub check Viewer { pub member: Member, branch_ids: List<Int> }

pub Viewer is verbs.Caller<Text> {
  checks = ["not admin"]
  fn admit(take by: SignedIn<Text>, _given: (), edit tx: Tx) -> Viewer {
    viewer_of(edit tx, member_of(by))
  }
}

fn viewer_of(edit tx: Tx, member: Member) -> Viewer {
  if member.role == :admin { fail error.forbidden() }
  Viewer { member, branch_ids: branch_ids_of(edit tx, member.id) }
}

pub fn Viewer.sees(self, worker_id: Int, places: Places) -> Bool {
  @member.sees_pay_of(worker_id)
    or @branch_ids.any(id => places.scheduled == :at(id) or places.actual == :at(id))
}

// Those who were ever scheduled at one of the branches during `week`, or clocked in there.
fn crew_at(branch_ids: [Int], week: Span) -> sql.Rows<Colleague> {
  (start, end) = (calendar.moment_of(week.start), calendar.moment_of(week.end))
  colleagues().where("""
    id in (
      select worker_id from {Changes.rows()}
      where new_branch_id = any({branch_ids})
        and new_starts_at > {start - 1m * span.longest_shift} and new_starts_at < {end}
      union
      select worker_id from {Stretches.rows()}
      where branch_id = any({branch_ids})
        and (ends_at is null or ends_at > {start}) and starts_at < {end})
    """)
}

// The next batch of the crew who may have a difference on the viewer's list, in order of id.
pub fn Viewer.crew_after(self, edit tx: Tx, week: Span, after_id: Int) -> PayScope {
  people = match @member.role {
    :payroll => colleagues()
    :manager => crew_at(@branch_ids, week)
    :crew | :admin => colleagues().where("id = {@member.id}")
  }

  batch_of(edit tx, people, after_id)
}

// The worker that the path names, or a manager.
pub check Explainer { pub viewer: Viewer, pub worker_id: Int }

data OfWorker { id: Int }

pub Explainer is verbs.Caller<Text> {
  checks = ["the worker or a manager"]
  fn admit(take by: SignedIn<Text>, given: OfWorker, edit tx: Tx) -> Explainer {
    member = member_of(by)
    is_the_worker = member.role == :crew and member.id == given.id
    if not is_the_worker and member.role != :manager { fail error.forbidden() }
    check_is_crew(edit tx, given.id)
    Explainer { viewer: viewer_of(edit tx, member), worker_id: given.id }
  }
}

pub fn Explainer.is_the_worker(self) -> Bool { @viewer.member.id == @worker_id }

pub fn Explainer.scope(self) -> PayScope { PayScope { worker_ids: [@worker_id] } }

// ## A branch's premiums

// Payroll, or a manager who runs the branch that the path names.
pub check BranchReader { viewer: Viewer, pub branch_id: Int }

data OfBranch { id: Int }

pub BranchReader is verbs.Caller<Text> {
  checks = ["payroll or the branch's manager"]
  fn admit(take by: SignedIn<Text>, given: OfBranch, edit tx: Tx) -> BranchReader {
    viewer = viewer_of(edit tx, member_of(by))
    if viewer.member.role != :payroll and not viewer.branch_ids.has(given.id) {
      fail error.forbidden()
    }

    BranchReader { viewer, branch_id: given.id }
  }
}

pub fn BranchReader.is_payroll(self) -> Bool { @viewer.member.role == :payroll }

// Whether the reader's totals may count the difference. A manager's mustn't show how payroll
// settled it, or what was answered about it at branches that aren't theirs.
pub fn BranchReader.sees(self, worker_id: Int, difference: Difference) -> Bool {
  claim if @is_payroll() { result }

  match difference.verdict.cause {
    :settled_on_manager | :settled_on_worker => @is_payroll()
    :agreed_on_manager | :agreed_on_worker => @viewer.sees(worker_id, difference.places)
    :amendment | :request | :not_accepted | :grace | :meal_break | :unexplained => true
  }
}

// The next batch of the crew who may have a premium that counts at the branch, in order of id. A
// minute that was promised or accepted there was once scheduled there.
pub fn BranchReader.crew_after(self, edit tx: Tx, week: Span, after_id: Int) -> PayScope {
  batch_of(edit tx, crew_at([@branch_id], week), after_id)
}
