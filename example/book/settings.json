{
  "response_days": 10,
  "holidays": ["2027-01-01", "2027-01-18"],
  "holidays_from": "2027-01-01",
  "holidays_through": "2027-02-12",
  "acquirers": [
    {
      "name": "northbank",
      "file_prefix": "northbank-",
      "layout": {
        "type": "delimited",
        "separator": ",",
        "columns": {
          "transaction": "txn_id",
          "reference": "arn",
          "cycle": "type",
          "amount": "amount",
          "date": "date"
        }
      },
      "dates": "YYYY-MM-DD",
      "amounts": "point",
      "cycles": {"CB1": "chargeback", "REP": "representment", "CB2": "second_chargeback"}
    },
    {
      "name": "rheinpay",
      "file_prefix": "rheinpay_",
      "layout": {
        "type": "delimited",
        "separator": ";",
        "columns": {
          "transaction": "Transaktion",
          "reference": "Referenz",
          "cycle": "Stufe",
          "amount": "Betrag",
          "date": "Datum"
        }
      },
      "dates": "DD.MM.YYYY",
      "amounts": "comma",
      "cycles": {"1": "chargeback", "2": "representment", "3": "second_chargeback"}
    },
    {
      "name": "pacific",
      "file_prefix": "PAC",
      "layout": {
        "type": "fixed_width",
        "skip_prefixes": ["HDR"],
        "trailer": {"prefix": "TRL", "count": {"from": 4, "to": 9}},
        "line_length": 43,
        "columns": {
          "cycle": {"from": 1, "to": 3},
          "transaction": {"from": 4, "to": 13},
          "reference": {"from": 14, "to": 23},
          "date": {"from": 24, "to": 31},
          "amount": {"from": 32, "to": 43}
        }
      },
      "dates": "YYYYMMDD",
      "amounts": "cents",
      "cycles": {"450": "chargeback", "205": "representment", "451": "second_chargeback"}
    }
  ]
}
