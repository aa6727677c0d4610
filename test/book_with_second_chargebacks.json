{"disputed_cents":"31050","cases":{
  "T1":{
    "chargeback":{"acquirer":"northbank","reference":"R1","cents":12550,"date":"2027-01-04"},
    "deadline":"2027-01-19",
    "voided":[]
  },
  "T2":{
    "chargeback":{"acquirer":"northbank","reference":"R2","cents":10000,"date":"2027-01-05"},
    "deadline":"2027-01-20",
    "representment":{"acquirer":"northbank","reference":"R2","cents":6000,"date":"2027-01-11"},
    "second_chargeback":{"acquirer":"rheinpay","reference":"X2","cents":4500,"date":"2027-01-15"},
    "voided":[]
  },
  "T3":{
    "chargeback":{"acquirer":"northbank","reference":"R3","cents":3000,"date":"2027-01-05"},
    "deadline":"2027-01-20",
    "representment":{"acquirer":"northbank","reference":"R3","cents":3000,"date":"2027-01-08"},
    "second_chargeback":{"acquirer":"northbank","reference":"R3","cents":3000,"date":"2027-01-14"},
    "voided":[]
  },
  "T10":{
    "chargeback":{"acquirer":"northbank","reference":"R10","cents":5000,"date":"2027-01-05"},
    "deadline":"2027-01-20",
    "voided":[{"acquirer":"northbank","reference":"R10","cents":5000,"date":"2027-01-21"}]
  },
  "T4":{
    "chargeback":{"acquirer":"northbank","reference":"R4","cents":2000,"date":"2027-01-06"},
    "deadline":"2027-01-21",
    "voided":[]
  }
}}
