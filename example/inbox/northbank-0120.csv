txn_id,arn,type,amount,date,merchant
T1001,74001,CB2,125.50,2027-01-20,"Harbor Books, Inc."
T1001,74001,REP,125.50,2027-01-19,"Harbor Books, Inc."
T1002,74002,CB1,40.00,2027-01-05,Corner Cafe
