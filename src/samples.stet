// The routes that register samples and show them.
import error
import json { Json }
import sql { Row }
import server/db { Tx }
import server/http { Created }
import server/verbs { Verbs }
import ./acceptance { ReplicateCount, SpreadLimit }
import ./access { Analyst }
import ./chemistry { Moles }
import ./workup { Name }

pub fn add_routes(edit router: http.Router<Text>) { router.change("POST /samples", register) }

data NewSample is Json {
  code: Name,
  analyte: Name,
  analyte_moles: Moles = 1,
  titrant_moles: Moles = 1,
  required_replicates: ReplicateCount,
  spread_limit_percent: SpreadLimit,
}

data Registered is Json, Row { id: Int }

fn register(_: Analyst, edit tx: Tx, new: NewSample) -> Created<Registered> {
  Created(
    tx.execute_one<Registered>("""
      insert into sample
        (code, analyte, analyte_moles, titrant_moles, required_replicates, spread_limit_percent)
      values ({new.code}, {new.analyte}, {new.analyte_moles}, {new.titrant_moles},
        {new.required_replicates}, {new.spread_limit_percent})
      on conflict (code) do nothing returning id
      """)
      else fail error.conflict("another sample has that code", code: "code_taken")
  )
}
