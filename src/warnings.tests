import ./samples { model_lookalikes, model_place, named_bank }

test "every warning of shared addresses is as a plain model words it" (seed: u32) {
  bank = named_bank(seed)
  found = Report(bank, 10_000_000)
  expect about_plan(found) == model_lookalikes(bank.networks, found.decisions).map(alike => {
    later = model_place(bank, bank.networks[alike.later])
    partner = model_place(bank, bank.networks[alike.partner])
    third = model_place(bank, bank.networks[alike.third])
    "{later} shares addresses with {partner}, and both must reach {third}"
  })
}
