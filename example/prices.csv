date,symbol,price
2024-12-31,ACME,100.00
2024-12-31,BOLT,40.00
2024-12-31,WORLD,200.00
2025-06-30,ACME,118.50
2025-06-30,BOLT,41.20
2025-06-30,WORLD,209.00
2025-12-31,ACME,140.00
2025-12-31,BOLT,43.00
2025-12-31,WORLD,222.00
2026-06-30,ACME,44.10
2026-06-30,BOLT,47.00
2026-06-30,WORLD,226.50
2026-12-31,ACME,42.25
2026-12-31,BOLT,51.40
2026-12-31,WORLD,235.00
