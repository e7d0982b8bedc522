{"name":"Testvika","pens":[{"name":"North","entries":[]},{"name":"South","entries":[]},{"name":"Spare","entries":[]}],"movements":[{"id":1,"day":20878,"origin":{"stocked":1000},"to":0,"count":100000},{"id":2,"day":20878,"origin":{"stocked":2000},"to":1,"count":50000}],"silos":[{"name":"Port","capacity":20000,"soundings":[[20878,{"pellet":"mm6","kg":5000}]],"deliveries":[]},{"name":"Starboard","capacity":20000,"soundings":[[20878,{"pellet":"mm9","kg":7000}]],"deliveries":[]},{"name":"Aft","capacity":20000,"soundings":[],"deliveries":[]}],"table":{"bands":[{"from_grams":0,"pellet":"mm6","fcr":1.00,"rates":[0.20,0.40,0.60,0.80,1.00,1.20,1.40,1.60,1.80]},{"from_grams":1030,"pellet":"mm9","fcr":1.25,"rates":[0.20,0.40,0.60,0.80,1.00,1.20,1.40,1.60,1.80]}]},"normals":{"months":[10.0,10.0,10.0,10.0,10.0,10.0,10.0,10.0,10.0,10.0,10.0,10.0]},"is_example":false}
