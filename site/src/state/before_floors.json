{"stet_version":2,"heading":{"school":"","title":""},"rule":{"reach":"cross","crosses_aisles":true},"spares":2,"classes":[[1,{"id":1,"name":"Class 9","code":"C9","color":0}],[2,{"id":2,"name":"Class 10","code":"C10","color":1}]],"students":{"9A01":{"roll":"9A01","name":"","paper":1,"needs_access":false},"9A02":{"roll":"9A02","name":"","paper":1,"needs_access":false},"9A03":{"roll":"9A03","name":"","paper":1,"needs_access":true},"9A04":{"roll":"9A04","name":"","paper":1,"needs_access":false},"10A01":{"roll":"10A01","name":"","paper":2,"needs_access":false},"10A02":{"roll":"10A02","name":"","paper":2,"needs_access":false},"10A03":{"roll":"10A03","name":"","paper":2,"needs_access":false},"10A04":{"roll":"10A04","name":"","paper":2,"needs_access":false}},"rooms":[{"id":1,"name":"Room 1","layout":{"rows":1,"benches":2,"bench_size":2,"door":"front_left"},"grid":[[{"paper":1,"is_broken":false,"is_near_door":true},{"paper":2,"is_broken":false,"is_near_door":true},{"paper":1,"is_broken":false,"is_near_door":false},{"paper":2,"is_broken":false,"is_near_door":false}]]},{"id":2,"name":"Room 2","layout":{"rows":1,"benches":2,"bench_size":2,"door":"front_left"},"grid":[[{"paper":1,"is_broken":false,"is_near_door":true},{"paper":2,"is_broken":false,"is_near_door":true},{"paper":1,"is_broken":false,"is_near_door":false},{"paper":2,"is_broken":false,"is_near_door":false}]]}],"is_locked":false,"sittings":[]}