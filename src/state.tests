import ../share/parts { small_list }

// Ann works for ROS, which has this claim as "1". Bo works for BER.
pub fn sample_state(sent: Claim) -> State {
  var before = State {}
  for (person, code) in [("ann", "ROS"), ("bo", "BER")] {
    before.names.put(person, person)
    before.employers.put(person, code)
    before.dealers.put(code, Dealer {
      details: DealerDetails { name: code, town: "Turin", hourly_rate: 50.00 },
    })
  }

  before.machines.put("aurora", Machine {
    model: machine.Model { name: "Aurora" },
    parts: small_list(),
  })

  before.claims.put("1", Private("ROS", sent))
  before
}
