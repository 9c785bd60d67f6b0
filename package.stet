stet 55 sha384:26ddffcae810c9e652173bd82c143449b901fbec22662ef3d37be99e9c436ea6b13803723d2f2c6d0cbd96cded67af8a

// All that this program may access.
limits src/main.stet
  may listen on ($HOST or 127.0.0.1):($PORT or 8080)
  may connect to $DATABASE_URL

  // One file says which rows a statement can reach. Plain SQL can reach any.
  only src/access may use server/tables
  only src/schedule may use src/access.shifts_to_change, src/access.changes_to_record
  only src/requests may use src/schedule.grant
  only src/rations may use src/access.rations_of
  only src/closing may use src/access.weeks_for_payroll, src/access.payslips_to_issue
  only src/unexplained may use src/access.Viewer.crew_after
  only src/explanations may use src/access.Explainer.scope
  only src/premiums may use src/access.BranchReader.crew_after
  nobody may use db.unchecked
