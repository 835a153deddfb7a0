// Curves, runs and samples for tests to start from.
import json
import server/scenarios { Reply, TestClient }
import /src/curve { Milliliters, Millivolts, Reading }
import ./api { accepted, admin, exclude, register, send_run }

// ## Curves

// Reads a curve that's written as volume:potential, as in "24.2:194 24.3:233".
pub fn points(text: Str) -> List<Reading> {
  text.words().map(point => {
    (volume, potential) = point.cut(':')
    Reading {
      volume_ml: json.decode<Milliliters>(volume),
      potential_mv: json.decode<Millivolts>(potential else panic("each point has a colon")),
    }
  })
}

pub const curve_a: Str = "24.2:194 24.3:233 24.4:316 24.5:340"

// A weak acid of 0.1 mol/L, stopped at 20 of its 25 mL.
pub const stopped_early: Str = "0:243.6 4:174.9 8:151.8 12:134.5 16:117.7 20:96.9"

// A curve whose endpoint is halfway between its middle two readings.
pub fn readings_around(endpoint: Milliliters) -> List<Reading> {
  [
    Reading { volume_ml: endpoint - 0.15, potential_mv: 100 },
    Reading { volume_ml: endpoint - 0.05, potential_mv: 120 },
    Reading { volume_ml: endpoint + 0.05, potential_mv: 320 },
    Reading { volume_ml: endpoint + 0.15, potential_mv: 340 },
  ]
}

// This makes another run's readings, with the same endpoint.
pub fn raised(readings: [Reading], by: Millivolts) -> List<Reading> {
  readings.map(reading => Reading { ..reading, potential_mv: reading.potential_mv + by })
}

// Each run's number gives it readings of its own.
pub fn readings_of_run(number: Int, endpoint: Milliliters) -> List<Reading> {
  raised(readings_around(endpoint), Millivolts(number))
}

// ## Runs and samples

// The titrant is 0.1 mol/L, so the concentration is the endpoint ÷ 250, or ÷ 100 with 10 mL.
pub fn run_at(
  client: TestClient,
  id: Int,
  number: Int,
  endpoint: Milliliters,
  aliquot: Str = "25",
) -> Reply {
  send_run(client, id, number, readings_of_run(number, endpoint), aliquot)
}

// A run with no endpoint.
pub fn straight_run(client: TestClient, id: Int, number: Int) -> Reply {
  send_run(client, id, number, raised(points("1:0 2:10 3:20"), Millivolts(number)))
}

// Registers a sample, uploads a run at each endpoint, numbered from 1, and returns the sample's id.
pub fn new_sample(
  uploader: TestClient,
  code: Str,
  endpoints: [Milliliters] = [],
  required: Int = 2,
  limit: Str = "1",
  analyte: Str = "chloride",
  least_slope: Str? = none,
) -> Int {
  id = register(uploader, code, required, limit, analyte, least_slope).int_at("id")
  for at, endpoint in endpoints {
    expect run_at(uploader, id, at + 1, endpoint).status() == 201
  }

  id
}

// A sample with runs at these endpoints is accepted at 0.1002.
pub const agreeing_pair: List<Milliliters> = [25, 25.1]

// Its runs 3 and 4 agree on 0.08002. Run 1 is a stray, run 8 is excluded, and the rest have no
// endpoint.
pub fn scattered_sample(uploader: TestClient, code: Str) -> Int {
  id = new_sample(uploader, code, [20.4])
  _ = (run_at(uploader, id, 3, 20), run_at(uploader, id, 4, 20.01), run_at(uploader, id, 8, 40))
  for number in [2, 5, 6, 7] { _ = straight_run(uploader, id, number) }
  expect exclude(admin(), id, 8).json_at("decision") == accepted(2, "0.080020000")
  id
}
