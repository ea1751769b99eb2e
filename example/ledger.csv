date,type,symbol,shares,amount,ratio
2024-12-31,contribution,,,5000.00,
2024-12-31,buy,ACME,30,3000.00,
2024-12-31,buy,BOLT,50,2000.00,
2025-06-30,dividend,BOLT,,45.00,
2025-12-31,contribution,,,20000.00,
2025-12-31,buy,ACME,140,19604.95,
2026-03-16,split,ACME,,,3:1
2026-06-30,sell,BOLT,20,940.00,
2026-06-30,withdrawal,,,1000.00,
2026-12-31,fee,,,25.00,
