{"disputed_cents":"124550","cases":{
  "T5":{
    "chargeback":{"acquirer":"northbank","reference":"R5","cents":1000,"date":"2026-12-15"},
    "deadline":"2026-12-29",
    "voided":[],
    "events":[{"kind":"won","date":"2027-01-11","cents":1000}]
  },
  "T1":{
    "chargeback":{"acquirer":"northbank","reference":"R1","cents":12550,"date":"2027-01-04"},
    "deadline":"2027-01-19",
    "voided":[],
    "events":[]
  },
  "T7":{
    "chargeback":{"acquirer":"northbank","reference":"R7","cents":98000,"date":"2027-01-04"},
    "deadline":"2027-01-19",
    "voided":[],
    "events":[]
  },
  "T2":{
    "chargeback":{"acquirer":"northbank","reference":"R2","cents":10000,"date":"2027-01-05"},
    "deadline":"2027-01-20",
    "representment":{"acquirer":"northbank","reference":"X2","cents":6000,"date":"2027-01-11"},
    "voided":[],
    "events":[]
  },
  "T10":{
    "chargeback":{"acquirer":"northbank","reference":"R10","cents":5000,"date":"2027-01-05"},
    "deadline":"2027-01-20",
    "voided":[],
    "events":[]
  },
  "T3":{
    "chargeback":{"acquirer":"northbank","reference":"R3","cents":3000,"date":"2027-01-05"},
    "deadline":"2027-01-20",
    "voided":[],
    "events":[]
  },
  "T4":{
    "chargeback":{"acquirer":"northbank","reference":"R4","cents":2000,"date":"2027-01-06"},
    "deadline":"2027-01-21",
    "voided":[],
    "events":[]
  }
}}
