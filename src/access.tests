import server/scenarios { start_command }
import ./main

test "the server won't start with one token in two roles" with scenarios {
  shared_token = each(
    ["WORKER_TOKENS=wes:token-that-belongs-to-sue", "AUDITOR_TOKENS=ada:token-that-belongs-to-ada"],
    ["WORKER_TOKENS=wes:token-that-belongs-to-wes", "AUDITOR_TOKENS=ada:token-that-belongs-to-sue"],
    ["WORKER_TOKENS=wes:token-that-belongs-to-wes", "AUDITOR_TOKENS=ada:token-that-belongs-to-wes"],
  )

  variables: List<Text> = [
    "SUPERVISOR_TOKENS=sue:token-that-belongs-to-sue",
    shared_token[0],
    shared_token[1],
  ]
  scenarios.run(main.main, autostart: false, settings: variables, () => {
    expect start_command("").wait_for_exit(5s) == 2
  })
}
