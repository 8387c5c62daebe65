// The files that are refused as a whole. Those with a breaker inside itself are in nesting.tests.
import ./testing/runs { problem }

test "every service has to be declared" {
  expect problem(`service a { call b }`) == "1:18: there's no service named `b`"
  expect problem(`scenario s { scale a to 2  request a }`) == "1:20: there's no service named `a`"
}

test "services can't call each other in a circle" {
  expect problem(`service a { call a }`) == "1:9: calls go in a circle: a -> a"
  expect problem(`service a { call b } service b { call a }`)
    == "1:9: calls go in a circle: a -> b -> a"
}

test "a circle is refused even if no scenario gets there" {
  text = """
    service cart \{ call stock }
    service stock \{ call prices }
    service prices \{ call cart }
    service db \{}
    scenario elsewhere \{ request db }
    """
  expect problem(text) == "1:9: calls go in a circle: cart -> stock -> prices -> cart"
}

test "a scaling needs a service that declares workers" {
  expect problem(`scenario s { request a  scale a to 2  scale a to 3 at 1s } service a {}`)
    == "1:31: service `a` can't be scaled, since it doesn't declare `workers`"
  expect problem("""
    service db \{ work 10ms }

    scenario unlimited \{
      request db
      scale db to 8 at 1s
    }
    """)
    == "5:9: service `db` can't be scaled, since it doesn't declare `workers`"
}

test "a file with several mistakes is refused for the first kind that's checked" {
  nested =
    `breaker b { failures 1 cooldown 1s trials 1 } service n { call m | breaker b | breaker b }`
      + ` service m {} `
  scaled = nested + `scenario s { request n  scale n to 2 } `
  circular = scaled + `service c { call c } `
  expect problem(nested).contains("names breaker `b` twice")
  expect problem(scaled).contains("can't be scaled")
  expect problem(circular).contains("calls go in a circle")
  expect problem(circular + `service d { call e }`).contains("no service named `e`")
}
