// What the desk shows to do, and what Inti is given, as an assignment travels between devices.
import test_tabs { BrowserTab, TestFile, css }
import ../testing/carrying { carry, offer_file, say_yes }
import ../testing/desk { assigned, give, open_desk, roll }
import ../testing/opening { open_device }
import ../testing/seat { finish_problem, number, sit_down, solve_problems, solve_step }

with test_tabs

fn solve(tab: BrowserTab, count: Int) {
  sit_down(tab, "Inti")
  solve_problems(tab, count)
}

// He has solved 7028 ÷ 7 there, so he keeps a problem of his own on it.
fn used_device(name: Str) -> BrowserTab {
  tab = open_device(name)
  solve(tab, 1)
  tab
}

fn give_zeros(phone: BrowserTab, tablet: BrowserTab) -> TestFile {
  give(phone, "Inti")
  carry(phone, tablet)
}

fn expect_desk(tab: BrowserTab, solved: Int = 0, to_do: Int = 0) {
  expect roll(tab) == ["Inti {solved}", "Sisa 0"]
  expect assigned(tab).join("")
    == if to_do == 0 { "" } else { "Inti has {to_do} to do: Zeros, step 2" }
}

// He solves it, since the llama only says so afterward.
fn next_is_the_teachers(tab: BrowserTab) -> Bool {
  sit_down(tab, "Inti")
  finish_problem(tab)
  is_hers = tab.has_text(css(".speech"), "Your teacher put")
  tab.click("Next problem")
  is_hers
}

test "an assignment that's finished on the tablet is over on the phone" {
  set_time_limit(120s)
  (phone, tablet) = (used_device("phone"), used_device("tablet"))
  _ = give_zeros(phone, tablet)
  solve(tablet, 3)
  file = carry(tablet, phone)
  expect_desk(phone, solved: 5, to_do: 0)
  expect offer_file(phone, file.body) == "Nothing new"
  expect not next_is_the_teachers(phone)
}

test "he's given only what's left of it" {
  set_time_limit(120s)
  (phone, tablet) = (used_device("phone"), used_device("tablet"))
  _ = give_zeros(phone, tablet)
  solve(tablet, 2)
  _ = carry(tablet, phone)
  expect_desk(phone, solved: 4, to_do: 1)
  expect next_is_the_teachers(phone)
  _ = carry(phone, tablet)
  for tab in [phone, tablet] {
    expect_desk(tab, solved: 5, to_do: 0)
    expect not next_is_the_teachers(tab)
  }
}

test "a problem on each device counts toward it, once" {
  set_time_limit(120s)
  (phone, tablet) = (used_device("phone"), used_device("tablet"))
  _ = give_zeros(phone, tablet)
  for tab in [phone, tablet] { solve(tab, 1) }
  files = [carry(phone, tablet), carry(tablet, phone)]
  for tab in [phone, tablet] {
    expect_desk(tab, solved: 4, to_do: 1)
    for file in files { expect offer_file(tab, file.body) == "Nothing new" }
  }
}

test "a problem that's begun outlasts its assignment, and counts as solved" {
  set_time_limit(120s)
  (phone, tablet) = (used_device("phone"), used_device("tablet"))
  _ = give_zeros(phone, tablet)
  sit_down(phone, "Inti")
  _ = solve_step(phone)
  dividend = number(phone, ".writing-dividend")
  solve(tablet, 3)
  _ = carry(tablet, phone)
  expect_desk(phone, solved: 5, to_do: 0)

  sit_down(phone, "Inti")
  expect number(phone, ".writing-dividend") == dividend
  expect phone.count(css(".writing-quotient")) == 1
  solve(phone, 1)
  expect_desk(phone, solved: 6, to_do: 0)
  expect not next_is_the_teachers(phone)
}

test "a third device hears by way of the phone that it's over" {
  set_time_limit(120s)
  (phone, tablet, laptop) = (used_device("phone"), used_device("tablet"), used_device("laptop"))
  first = give_zeros(phone, tablet)
  _ = offer_file(laptop, first.body)
  say_yes(laptop)
  solve(tablet, 3)
  _ = carry(tablet, phone)
  _ = carry(phone, laptop)
  expect_desk(laptop, solved: 6, to_do: 0)
  for tab in [phone, tablet, laptop] { expect offer_file(tab, first.body) == "Nothing new" }
}

test "a half-done assignment travels with what's left" {
  set_time_limit(120s)
  (phone, tablet) = (used_device("phone"), used_device("tablet"))
  give(tablet, "Inti")
  solve(tablet, 2)
  _ = carry(tablet, phone)
  expect_desk(phone, solved: 4, to_do: 1)
}

test "one that was replaced is over, even if the other is finished before it travels" {
  set_time_limit(120s)
  (phone, tablet) = (used_device("phone"), used_device("tablet"))
  _ = give_zeros(phone, tablet)
  open_desk(phone, "Build problems")
  phone.click("Products")
  give(phone, "Inti")
  expect assigned(phone) == ["Inti has 3 to do: Products, step 2"]
  solve(phone, 3)
  _ = carry(phone, tablet)
  expect_desk(tablet, solved: 5, to_do: 0)
  expect not next_is_the_teachers(tablet)
}

test "the same kind again is a new assignment, of three" {
  set_time_limit(120s)
  (phone, tablet) = (used_device("phone"), used_device("tablet"))
  _ = give_zeros(phone, tablet)
  solve(tablet, 3)
  earlier = carry(tablet, phone)
  _ = give_zeros(phone, tablet)
  for tab in [phone, tablet] {
    expect_desk(tab, solved: 5, to_do: 3)
    expect offer_file(tab, earlier.body) == "Nothing new"
  }
}
