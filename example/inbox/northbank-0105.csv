txn_id,arn,type,amount,date,merchant
T1001,74001,CB1,125.50,2027-01-04,"Harbor Books, Inc."
T1002,74002,CB1,40.00,2027-01-05,Corner Cafe
