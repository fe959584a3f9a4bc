{"heading":{"school":"Gulmohar Secondary School","title":"Annual Examination","date":"2027-03-08","hours":"9:30 to 12:30"},"rule":{"reach":"cross","crosses_aisles":true},"spares":2,"papers":[[1,{"id":1,"name":"Class 8 English","code":"8 ENG","color":0}],[2,{"id":2,"name":"Class 9 Mathematics","code":"9 MAT","color":1}],[3,{"id":3,"name":"Class 10 Science","code":"10 SCI","color":2}],[4,{"id":4,"name":"Class 11 Economics","code":"11 ECO","color":3}]],"students":{"8A01":{"roll":"8A01","name":"Aarav Sharma","paper":1,"needs_access":false,"locked_seat":{"room":1,"row":3,"column":4,"bench":2}},"8A02":{"roll":"8A02","name":"Aditi Nair","paper":1,"needs_access":false,"locked_seat":{"room":1,"row":5,"column":4,"bench":2}},"8A03":{"roll":"8A03","name":"Anjali Rao","paper":1,"needs_access":false,"locked_seat":{"room":1,"row":0,"column":5,"bench":2}},"8A04":{"roll":"8A04","name":"Arjun Patil","paper":1,"needs_access":false,"locked_seat":{"room":1,"row":2,"column":5,"bench":2}},"8A05":{"roll":"8A05","name":"Chetan Menon","paper":1,"needs_access":false,"locked_seat":{"room":1,"row":4,"column":5,"bench":2}},"8A06":{"roll":"8A06","name":"Deepa Iyer","paper":1,"needs_access":false,"locked_seat":{"room":1,"row":1,"column":6,"bench":3}},"8A07":{"roll":"8A07","name":"Divya Banerjee","paper":1,"needs_access":false,"locked_seat":{"room":1,"row":3,"column":6,"bench":3}},"8A08":{"roll":"8A08","name":"Farhan Chauhan","paper":1,"needs_access":false,"locked_seat":{"room":1,"row":5,"column":6,"bench":3}},"8A09":{"roll":"8A09","name":"Gurpreet Reddy","paper":1,"needs_access":false,"locked_seat":{"room":1,"row":0,"column":7,"bench":3}},"8A10":{"roll":"8A10","name":"Harsh Joshi","paper":1,"needs_access":false,"locked_seat":{"room":1,"row":2,"column":7,"bench":3}},"8A11":{"roll":"8A11","name":"Imran Khan","paper":1,"needs_access":false,"locked_seat":{"room":1,"row":4,"column":7,"bench":3}},"8A12":{"roll":"8A12","name":"Ishita D'Souza","paper":1,"needs_access":false,"locked_seat":{"room":2,"row":1,"column":0,"bench":0}},"8A13":{"roll":"8A13","name":"Kavya Bora","paper":1,"needs_access":false,"locked_seat":{"room":2,"row":3,"column":0,"bench":0}},"8A14":{"roll":"8A14","name":"Lakshmi Singh","paper":1,"needs_access":false,"locked_seat":{"room":2,"row":5,"column":0,"bench":0}},"8A15":{"roll":"8A15","name":"Manoj Ansari","paper":1,"needs_access":false,"locked_seat":{"room":2,"row":0,"column":1,"bench":0}},"8A16":{"roll":"8A16","name":"Meera Das","paper":1,"needs_access":false,"locked_seat":{"room":2,"row":2,"column":1,"bench":0}},"8A17":{"roll":"8A17","name":"Pooja Gupta","paper":1,"needs_access":true,"locked_seat":{"room":2,"row":0,"column":5,"bench":2}},"8A18":{"roll":"8A18","name":"Pranav Sharma","paper":1,"needs_access":false,"locked_seat":{"room":2,"row":4,"column":1,"bench":0}},"8A19":{"roll":"8A19","name":"Rahul Nair","paper":1,"needs_access":false,"locked_seat":{"room":2,"row":1,"column":2,"bench":1}},"8A20":{"roll":"8A20","name":"Riya Rao","paper":1,"needs_access":false,"locked_seat":{"room":2,"row":3,"column":2,"bench":1}},"8A21":{"roll":"8A21","name":"Suresh Patil","paper":1,"needs_access":false,"locked_seat":{"room":2,"row":5,"column":2,"bench":1}},"8A22":{"roll":"8A22","name":"Tanvi Menon","paper":1,"needs_access":false,"locked_seat":{"room":2,"row":0,"column":3,"bench":1}},"8A23":{"roll":"8A23","name":"Tenzin Iyer","paper":1,"needs_access":false,"locked_seat":{"room":2,"row":2,"column":3,"bench":1}},"8A24":{"roll":"8A24","name":"Varun Banerjee","paper":1,"needs_access":false,"locked_seat":{"room":2,"row":4,"column":3,"bench":1}},"8B01":{"roll":"8B01","name":"Aarav Chauhan","paper":1,"needs_access":false,"locked_seat":{"room":2,"row":1,"column":4,"bench":2}},"8B02":{"roll":"8B02","name":"Aditi Reddy","paper":1,"needs_access":false,"locked_seat":{"room":2,"row":3,"column":4,"bench":2}},"8B03":{"roll":"8B03","name":"Anjali Joshi","paper":1,"needs_access":false,"locked_seat":{"room":2,"row":5,"column":4,"bench":2}},"8B04":{"roll":"8B04","name":"Bhavna Khan","paper":1,"needs_access":false,"locked_seat":{"room":2,"row":2,"column":5,"bench":2}},"8B05":{"roll":"8B05","name":"Chetan D'Souza","paper":1,"needs_access":false,"locked_seat":{"room":2,"row":4,"column":5,"bench":2}},"8B06":{"roll":"8B06","name":"Deepa Bora","paper":1,"needs_access":false,"locked_seat":{"room":3,"row":1,"column":0,"bench":0}},"8B07":{"roll":"8B07","name":"Farhan Singh","paper":1,"needs_access":false,"locked_seat":{"room":3,"row":3,"column":0,"bench":0}},"8B08":{"roll":"8B08","name":"Gauri Ansari","paper":1,"needs_access":false,"locked_seat":{"room":3,"row":0,"column":1,"bench":0}},"8B09":{"roll":"8B09","name":"Gurpreet Das","paper":1,"needs_access":false,"locked_seat":{"room":3,"row":2,"column":1,"bench":0}},"8B10":{"roll":"8B10","name":"Imran Gupta","paper":1,"needs_access":false,"locked_seat":{"room":3,"row":4,"column":1,"bench":0}},"8B11":{"roll":"8B11","name":"Ishita Sharma","paper":1,"needs_access":false,"locked_seat":{"room":3,"row":1,"column":2,"bench":1}},"8B12":{"roll":"8B12","name":"Kavya Nair","paper":1,"needs_access":false,"locked_seat":{"room":3,"row":3,"column":2,"bench":1}},"8B13":{"roll":"8B13","name":"Lakshmi Rao","paper":1,"needs_access":false,"locked_seat":{"room":3,"row":5,"column":2,"bench":1}},"8B14":{"roll":"8B14","name":"Manoj Patil","paper":1,"needs_access":false,"locked_seat":{"room":3,"row":0,"column":3,"bench":1}},"8B15":{"roll":"8B15","name":"Nikhil Menon","paper":1,"needs_access":false,"locked_seat":{"room":3,"row":2,"column":3,"bench":1}},"8B16":{"roll":"8B16","name":"Pooja Iyer","paper":1,"needs_access":false,"locked_seat":{"room":3,"row":4,"column":3,"bench":1}},"8B17":{"roll":"8B17","name":"Pranav Banerjee","paper":1,"needs_access":false,"locked_seat":{"room":3,"row":1,"column":4,"bench":2}},"8B18":{"roll":"8B18","name":"Riya Chauhan","paper":1,"needs_access":false,"locked_seat":{"room":3,"row":3,"column":4,"bench":2}},"8B19":{"roll":"8B19","name":"Sana Reddy","paper":1,"needs_access":false,"locked_seat":{"room":3,"row":5,"column":4,"bench":2}},"8B20":{"roll":"8B20","name":"Suresh Joshi","paper":1,"needs_access":false,"locked_seat":{"room":3,"row":0,"column":5,"bench":2}},"8B21":{"roll":"8B21","name":"Tenzin Khan","paper":1,"needs_access":false,"locked_seat":{"room":3,"row":2,"column":5,"bench":2}},"8B22":{"roll":"8B22","name":"Varun D'Souza","paper":1,"needs_access":false,"locked_seat":{"room":3,"row":4,"column":5,"bench":2}},"9A01":{"roll":"9A01","name":"Aarav Bora","paper":2,"needs_access":false,"locked_seat":{"room":1,"row":2,"column":0,"bench":0}},"9A02":{"roll":"9A02","name":"Aditi Singh","paper":2,"needs_access":false,"locked_seat":{"room":1,"row":4,"column":0,"bench":0}},"9A03":{"roll":"9A03","name":"Anjali Ansari","paper":2,"needs_access":false,"locked_seat":{"room":1,"row":1,"column":1,"bench":0}},"9A04":{"roll":"9A04","name":"Arjun Das","paper":2,"needs_access":false,"locked_seat":{"room":1,"row":3,"column":1,"bench":0}},"9A05":{"roll":"9A05","name":"Bhavna Gupta","paper":2,"needs_access":false,"locked_seat":{"room":1,"row":5,"column":1,"bench":0}},"9A06":{"roll":"9A06","name":"Chetan Sharma","paper":2,"needs_access":false,"locked_seat":{"room":1,"row":0,"column":2,"bench":1}},"9A07":{"roll":"9A07","name":"Deepa Nair","paper":2,"needs_access":false,"locked_seat":{"room":1,"row":2,"column":2,"bench":1}},"9A08":{"roll":"9A08","name":"Divya Rao","paper":2,"needs_access":false,"locked_seat":{"room":1,"row":4,"column":2,"bench":1}},"9A09":{"roll":"9A09","name":"Farhan Patil","paper":2,"needs_access":false,"locked_seat":{"room":1,"row":1,"column":3,"bench":1}},"9A10":{"roll":"9A10","name":"Gauri Menon","paper":2,"needs_access":false,"locked_seat":{"room":1,"row":3,"column":3,"bench":1}},"9A11":{"roll":"9A11","name":"Gurpreet Iyer","paper":2,"needs_access":false,"locked_seat":{"room":1,"row":5,"column":3,"bench":1}},"9A12":{"roll":"9A12","name":"Harsh Banerjee","paper":2,"needs_access":false,"locked_seat":{"room":1,"row":0,"column":4,"bench":2}},"9A13":{"roll":"9A13","name":"Imran Chauhan","paper":2,"needs_access":false,"locked_seat":{"room":1,"row":2,"column":4,"bench":2}},"9A14":{"roll":"9A14","name":"Ishita Reddy","paper":2,"needs_access":false,"locked_seat":{"room":1,"row":4,"column":4,"bench":2}},"9A15":{"roll":"9A15","name":"Kavya Joshi","paper":2,"needs_access":false,"locked_seat":{"room":1,"row":1,"column":5,"bench":2}},"9A16":{"roll":"9A16","name":"Lakshmi Khan","paper":2,"needs_access":false,"locked_seat":{"room":1,"row":5,"column":5,"bench":2}},"9A17":{"roll":"9A17","name":"Manoj D'Souza","paper":2,"needs_access":false,"locked_seat":{"room":1,"row":0,"column":6,"bench":3}},"9A18":{"roll":"9A18","name":"Meera Bora","paper":2,"needs_access":false,"locked_seat":{"room":1,"row":2,"column":6,"bench":3}},"9A19":{"roll":"9A19","name":"Nikhil Singh","paper":2,"needs_access":false,"locked_seat":{"room":1,"row":4,"column":6,"bench":3}},"9A20":{"roll":"9A20","name":"Pooja Ansari","paper":2,"needs_access":false,"locked_seat":{"room":1,"row":1,"column":7,"bench":3}},"9A21":{"roll":"9A21","name":"Pranav Das","paper":2,"needs_access":false,"locked_seat":{"room":1,"row":3,"column":7,"bench":3}},"9A22":{"roll":"9A22","name":"Rahul Gupta","paper":2,"needs_access":false,"locked_seat":{"room":1,"row":5,"column":7,"bench":3}},"9A23":{"roll":"9A23","name":"Riya Sharma","paper":2,"needs_access":false,"locked_seat":{"room":2,"row":0,"column":0,"bench":0}},"9A24":{"roll":"9A24","name":"Sana Nair","paper":2,"needs_access":false,"locked_seat":{"room":2,"row":2,"column":0,"bench":0}},"9A25":{"roll":"9A25","name":"Suresh Rao","paper":2,"needs_access":false,"locked_seat":{"room":2,"row":4,"column":0,"bench":0}},"9A26":{"roll":"9A26","name":"Tanvi Patil","paper":2,"needs_access":false,"locked_seat":{"room":2,"row":1,"column":1,"bench":0}},"9A27":{"roll":"9A27","name":"Tenzin Menon","paper":2,"needs_access":false,"locked_seat":{"room":2,"row":3,"column":1,"bench":0}},"9A28":{"roll":"9A28","name":"Varun Iyer","paper":2,"needs_access":false,"locked_seat":{"room":2,"row":5,"column":1,"bench":0}},"9B01":{"roll":"9B01","name":"Aarav Banerjee","paper":2,"needs_access":false,"locked_seat":{"room":2,"row":0,"column":2,"bench":1}},"9B02":{"roll":"9B02","name":"Aditi Chauhan","paper":2,"needs_access":false,"locked_seat":{"room":2,"row":2,"column":2,"bench":1}},"9B03":{"roll":"9B03","name":"Anjali Reddy","paper":2,"needs_access":false,"locked_seat":{"room":2,"row":4,"column":2,"bench":1}},"9B04":{"roll":"9B04","name":"Arjun Joshi","paper":2,"needs_access":false,"locked_seat":{"room":2,"row":1,"column":3,"bench":1}},"9B05":{"roll":"9B05","name":"Bhavna Khan","paper":2,"needs_access":true,"locked_seat":{"room":1,"row":0,"column":0,"bench":0}},"9B06":{"roll":"9B06","name":"Chetan D'Souza","paper":2,"needs_access":false,"locked_seat":{"room":2,"row":3,"column":3,"bench":1}},"9B07":{"roll":"9B07","name":"Deepa Bora","paper":2,"needs_access":false,"locked_seat":{"room":2,"row":5,"column":3,"bench":1}},"9B08":{"roll":"9B08","name":"Farhan Singh","paper":2,"needs_access":false,"locked_seat":{"room":2,"row":0,"column":4,"bench":2}},"9B09":{"roll":"9B09","name":"Gauri Ansari","paper":2,"needs_access":false,"locked_seat":{"room":2,"row":2,"column":4,"bench":2}},"9B10":{"roll":"9B10","name":"Gurpreet Das","paper":2,"needs_access":false,"locked_seat":{"room":2,"row":4,"column":4,"bench":2}},"9B11":{"roll":"9B11","name":"Harsh Gupta","paper":2,"needs_access":false,"locked_seat":{"room":2,"row":1,"column":5,"bench":2}},"9B12":{"roll":"9B12","name":"Imran Sharma","paper":2,"needs_access":false,"locked_seat":{"room":2,"row":3,"column":5,"bench":2}},"9B13":{"roll":"9B13","name":"Ishita Nair","paper":2,"needs_access":false,"locked_seat":{"room":2,"row":5,"column":5,"bench":2}},"9B14":{"roll":"9B14","name":"Kavya Rao","paper":2,"needs_access":false,"locked_seat":{"room":3,"row":0,"column":0,"bench":0}},"9B15":{"roll":"9B15","name":"Lakshmi Patil","paper":2,"needs_access":false,"locked_seat":{"room":3,"row":2,"column":0,"bench":0}},"9B16":{"roll":"9B16","name":"Manoj Menon","paper":2,"needs_access":false,"locked_seat":{"room":3,"row":4,"column":0,"bench":0}},"9B17":{"roll":"9B17","name":"Meera Iyer","paper":2,"needs_access":false,"locked_seat":{"room":3,"row":1,"column":1,"bench":0}},"9B18":{"roll":"9B18","name":"Nikhil Banerjee","paper":2,"needs_access":false,"locked_seat":{"room":3,"row":3,"column":1,"bench":0}},"9B19":{"roll":"9B19","name":"Pooja Chauhan","paper":2,"needs_access":false,"locked_seat":{"room":3,"row":0,"column":2,"bench":1}},"9B20":{"roll":"9B20","name":"Pranav Reddy","paper":2,"needs_access":false,"locked_seat":{"room":3,"row":2,"column":2,"bench":1}},"9B21":{"roll":"9B21","name":"Riya Joshi","paper":2,"needs_access":false,"locked_seat":{"room":3,"row":4,"column":2,"bench":1}},"9B22":{"roll":"9B22","name":"Sana Khan","paper":2,"needs_access":false,"locked_seat":{"room":3,"row":1,"column":3,"bench":1}},"9B23":{"roll":"9B23","name":"Suresh D'Souza","paper":2,"needs_access":false,"locked_seat":{"room":3,"row":3,"column":3,"bench":1}},"9B24":{"roll":"9B24","name":"Tanvi Bora","paper":2,"needs_access":false,"locked_seat":{"room":3,"row":5,"column":3,"bench":1}},"9B25":{"roll":"9B25","name":"Tenzin Singh","paper":2,"needs_access":false,"locked_seat":{"room":3,"row":0,"column":4,"bench":2}},"9B26":{"roll":"9B26","name":"Varun Ansari","paper":2,"needs_access":false,"locked_seat":{"room":3,"row":2,"column":4,"bench":2}},"10A01":{"roll":"10A01","name":"Aarav Das","paper":3,"needs_access":false,"locked_seat":{"room":1,"row":1,"column":0,"bench":0}},"10A02":{"roll":"10A02","name":"Aditi Gupta","paper":3,"needs_access":false,"locked_seat":{"room":1,"row":3,"column":0,"bench":0}},"10A03":{"roll":"10A03","name":"Anjali Sharma","paper":3,"needs_access":false,"locked_seat":{"room":1,"row":5,"column":0,"bench":0}},"10A04":{"roll":"10A04","name":"Arjun Nair","paper":3,"needs_access":false,"locked_seat":{"room":1,"row":2,"column":1,"bench":0}},"10A05":{"roll":"10A05","name":"Bhavna Rao","paper":3,"needs_access":false,"locked_seat":{"room":1,"row":4,"column":1,"bench":0}},"10A06":{"roll":"10A06","name":"Deepa Patil","paper":3,"needs_access":false,"locked_seat":{"room":1,"row":1,"column":2,"bench":1}},"10A07":{"roll":"10A07","name":"Divya Menon","paper":3,"needs_access":false,"locked_seat":{"room":1,"row":3,"column":2,"bench":1}},"10A08":{"roll":"10A08","name":"Farhan Iyer","paper":3,"needs_access":false,"locked_seat":{"room":1,"row":5,"column":2,"bench":1}},"10A09":{"roll":"10A09","name":"Gauri Banerjee","paper":3,"needs_access":false,"locked_seat":{"room":1,"row":0,"column":3,"bench":1}},"10A10":{"roll":"10A10","name":"Gurpreet Chauhan","paper":3,"needs_access":false,"locked_seat":{"room":1,"row":2,"column":3,"bench":1}},"10A11":{"roll":"10A11","name":"Imran Reddy","paper":3,"needs_access":false,"locked_seat":{"room":1,"row":4,"column":3,"bench":1}},"10A12":{"roll":"10A12","name":"Ishita Joshi","paper":3,"needs_access":false,"locked_seat":{"room":1,"row":1,"column":4,"bench":2}},"10A13":{"roll":"10A13","name":"Joseph Khan","paper":3,"needs_access":false,"locked_seat":{"room":3,"row":4,"column":4,"bench":2}},"10A14":{"roll":"10A14","name":"Kavya D'Souza","paper":3,"needs_access":false,"locked_seat":{"room":3,"row":1,"column":5,"bench":2}},"10A15":{"roll":"10A15","name":"Lakshmi Bora","paper":3,"needs_access":false,"locked_seat":{"room":3,"row":3,"column":5,"bench":2}},"10A16":{"roll":"10A16","name":"Meera Singh","paper":3,"needs_access":false,"locked_seat":{"room":3,"row":5,"column":5,"bench":2}},"10A17":{"roll":"10A17","name":"Nikhil Ansari","paper":3,"needs_access":false,"locked_seat":{"room":4,"row":0,"column":0,"bench":0}},"10A18":{"roll":"10A18","name":"Pooja Das","paper":3,"needs_access":false,"locked_seat":{"room":4,"row":2,"column":0,"bench":0}},"10A19":{"roll":"10A19","name":"Pranav Gupta","paper":3,"needs_access":false,"locked_seat":{"room":4,"row":4,"column":0,"bench":0}},"10A20":{"roll":"10A20","name":"Rahul Sharma","paper":3,"needs_access":false,"locked_seat":{"room":4,"row":1,"column":1,"bench":0}},"10A21":{"roll":"10A21","name":"Sana Nair","paper":3,"needs_access":true,"locked_seat":{"room":1,"row":0,"column":1,"bench":0}},"10A22":{"roll":"10A22","name":"Suresh Rao","paper":3,"needs_access":false,"locked_seat":{"room":4,"row":3,"column":1,"bench":0}},"10A23":{"roll":"10A23","name":"Tanvi Patil","paper":3,"needs_access":false,"locked_seat":{"room":4,"row":0,"column":2,"bench":0}},"10A24":{"roll":"10A24","name":"Tenzin Menon","paper":3,"needs_access":false,"locked_seat":{"room":4,"row":2,"column":2,"bench":0}},"10A25":{"roll":"10A25","name":"Varun Iyer","paper":3,"needs_access":false,"locked_seat":{"room":4,"row":4,"column":2,"bench":0}},"10B01":{"roll":"10B01","name":"Aarav Banerjee","paper":3,"needs_access":false,"locked_seat":{"room":4,"row":1,"column":3,"bench":1}},"10B02":{"roll":"10B02","name":"Aditi Chauhan","paper":3,"needs_access":false,"locked_seat":{"room":4,"row":3,"column":3,"bench":1}},"10B03":{"roll":"10B03","name":"Anjali Reddy","paper":3,"needs_access":false,"locked_seat":{"room":4,"row":0,"column":4,"bench":1}},"10B04":{"roll":"10B04","name":"Arjun Joshi","paper":3,"needs_access":false,"locked_seat":{"room":4,"row":2,"column":4,"bench":1}},"10B05":{"roll":"10B05","name":"Chetan Khan","paper":3,"needs_access":false,"locked_seat":{"room":4,"row":4,"column":4,"bench":1}},"10B06":{"roll":"10B06","name":"Deepa D'Souza","paper":3,"needs_access":false,"locked_seat":{"room":4,"row":1,"column":5,"bench":1}},"10B07":{"roll":"10B07","name":"Divya Bora","paper":3,"needs_access":false,"locked_seat":{"room":4,"row":3,"column":5,"bench":1}},"10B08":{"roll":"10B08","name":"Gauri Singh","paper":3,"needs_access":false,"locked_seat":{"room":4,"row":0,"column":6,"bench":2}},"10B09":{"roll":"10B09","name":"Gurpreet Ansari","paper":3,"needs_access":false,"locked_seat":{"room":4,"row":2,"column":6,"bench":2}},"10B10":{"roll":"10B10","name":"Harsh Das","paper":3,"needs_access":false,"locked_seat":{"room":4,"row":4,"column":6,"bench":2}},"10B11":{"roll":"10B11","name":"Ishita Gupta","paper":3,"needs_access":false,"locked_seat":{"room":4,"row":1,"column":7,"bench":2}},"10B12":{"roll":"10B12","name":"Joseph Sharma","paper":3,"needs_access":false,"locked_seat":{"room":4,"row":3,"column":7,"bench":2}},"10B13":{"roll":"10B13","name":"Kavya Nair","paper":3,"needs_access":false,"locked_seat":{"room":4,"row":0,"column":8,"bench":2}},"10B14":{"roll":"10B14","name":"Lakshmi Rao","paper":3,"needs_access":false,"locked_seat":{"room":4,"row":2,"column":8,"bench":2}},"10B15":{"roll":"10B15","name":"Meera Patil","paper":3,"needs_access":false,"locked_seat":{"room":4,"row":4,"column":8,"bench":2}},"10B16":{"roll":"10B16","name":"Nikhil Menon","paper":3,"needs_access":false,"locked_seat":{"room":5,"row":0,"column":0,"bench":0}},"10B17":{"roll":"10B17","name":"Pooja Iyer","paper":3,"needs_access":false,"locked_seat":{"room":5,"row":2,"column":0,"bench":0}},"10B18":{"roll":"10B18","name":"Rahul Banerjee","paper":3,"needs_access":false,"locked_seat":{"room":5,"row":4,"column":0,"bench":0}},"10B19":{"roll":"10B19","name":"Riya Chauhan","paper":3,"needs_access":false,"locked_seat":{"room":5,"row":1,"column":1,"bench":0}},"10B20":{"roll":"10B20","name":"Sana Reddy","paper":3,"needs_access":false,"locked_seat":{"room":5,"row":3,"column":1,"bench":0}},"10B21":{"roll":"10B21","name":"Tanvi Joshi","paper":3,"needs_access":false,"locked_seat":{"room":5,"row":0,"column":2,"bench":1}},"10B22":{"roll":"10B22","name":"Tenzin Khan","paper":3,"needs_access":false,"locked_seat":{"room":5,"row":2,"column":2,"bench":1}},"10B23":{"roll":"10B23","name":"Varun D'Souza","paper":3,"needs_access":false,"locked_seat":{"room":5,"row":4,"column":2,"bench":1}},"11A01":{"roll":"11A01","name":"Aarav Bora","paper":4,"needs_access":false,"locked_seat":{"room":4,"row":1,"column":0,"bench":0}},"11A02":{"roll":"11A02","name":"Aditi Singh","paper":4,"needs_access":false,"locked_seat":{"room":4,"row":3,"column":0,"bench":0}},"11A03":{"roll":"11A03","name":"Anjali Ansari","paper":4,"needs_access":false,"locked_seat":{"room":4,"row":0,"column":1,"bench":0}},"11A04":{"roll":"11A04","name":"Arjun Das","paper":4,"needs_access":false,"locked_seat":{"room":4,"row":2,"column":1,"bench":0}},"11A05":{"roll":"11A05","name":"Bhavna Gupta","paper":4,"needs_access":false,"locked_seat":{"room":4,"row":4,"column":1,"bench":0}},"11A06":{"roll":"11A06","name":"Chetan Sharma","paper":4,"needs_access":false,"locked_seat":{"room":4,"row":1,"column":2,"bench":0}},"11A07":{"roll":"11A07","name":"Deepa Nair","paper":4,"needs_access":false,"locked_seat":{"room":4,"row":3,"column":2,"bench":0}},"11A08":{"roll":"11A08","name":"Divya Rao","paper":4,"needs_access":false,"locked_seat":{"room":4,"row":0,"column":3,"bench":1}},"11A09":{"roll":"11A09","name":"Farhan Patil","paper":4,"needs_access":false,"locked_seat":{"room":4,"row":2,"column":3,"bench":1}},"11A10":{"roll":"11A10","name":"Gauri Menon","paper":4,"needs_access":false,"locked_seat":{"room":4,"row":4,"column":3,"bench":1}},"11A11":{"roll":"11A11","name":"Gurpreet Iyer","paper":4,"needs_access":false,"locked_seat":{"room":4,"row":1,"column":4,"bench":1}},"11A12":{"roll":"11A12","name":"Harsh Banerjee","paper":4,"needs_access":false,"locked_seat":{"room":4,"row":3,"column":4,"bench":1}},"11A13":{"roll":"11A13","name":"Imran Chauhan","paper":4,"needs_access":false,"locked_seat":{"room":4,"row":0,"column":5,"bench":1}},"11A14":{"roll":"11A14","name":"Ishita Reddy","paper":4,"needs_access":false,"locked_seat":{"room":4,"row":2,"column":5,"bench":1}},"11A15":{"roll":"11A15","name":"Joseph Joshi","paper":4,"needs_access":false,"locked_seat":{"room":4,"row":4,"column":5,"bench":1}},"11A16":{"roll":"11A16","name":"Kavya Khan","paper":4,"needs_access":false,"locked_seat":{"room":4,"row":1,"column":6,"bench":2}},"11A17":{"roll":"11A17","name":"Lakshmi D'Souza","paper":4,"needs_access":false,"locked_seat":{"room":4,"row":3,"column":6,"bench":2}},"11A18":{"roll":"11A18","name":"Manoj Bora","paper":4,"needs_access":false,"locked_seat":{"room":4,"row":0,"column":7,"bench":2}},"11A19":{"roll":"11A19","name":"Meera Singh","paper":4,"needs_access":false,"locked_seat":{"room":4,"row":2,"column":7,"bench":2}},"11A20":{"roll":"11A20","name":"Nikhil Ansari","paper":4,"needs_access":false,"locked_seat":{"room":4,"row":4,"column":7,"bench":2}},"11A21":{"roll":"11A21","name":"Pooja Das","paper":4,"needs_access":false,"locked_seat":{"room":4,"row":1,"column":8,"bench":2}},"11A22":{"roll":"11A22","name":"Pranav Gupta","paper":4,"needs_access":false,"locked_seat":{"room":4,"row":3,"column":8,"bench":2}},"11A23":{"roll":"11A23","name":"Rahul Sharma","paper":4,"needs_access":false,"locked_seat":{"room":5,"row":1,"column":0,"bench":0}},"11A24":{"roll":"11A24","name":"Riya Nair","paper":4,"needs_access":false,"locked_seat":{"room":5,"row":3,"column":0,"bench":0}},"11A25":{"roll":"11A25","name":"Sana Rao","paper":4,"needs_access":false,"locked_seat":{"room":5,"row":0,"column":1,"bench":0}},"11A26":{"roll":"11A26","name":"Suresh Patil","paper":4,"needs_access":false,"locked_seat":{"room":5,"row":2,"column":1,"bench":0}},"11A27":{"roll":"11A27","name":"Tanvi Menon","paper":4,"needs_access":false,"locked_seat":{"room":5,"row":4,"column":1,"bench":0}},"11A28":{"roll":"11A28","name":"Tenzin Iyer","paper":4,"needs_access":false,"locked_seat":{"room":5,"row":1,"column":2,"bench":1}},"11A29":{"roll":"11A29","name":"Varun Banerjee","paper":4,"needs_access":false,"locked_seat":{"room":5,"row":3,"column":2,"bench":1}},"11A30":{"roll":"11A30","name":"Zoya Chauhan","paper":4,"needs_access":false,"locked_seat":{"room":5,"row":0,"column":3,"bench":1}}},"rooms":[{"id":1,"name":"Room 101","layout":{"rows":6,"benches":4,"bench_size":2,"door":"front_left"},"grid":[[{"paper":2,"is_broken":false,"is_near_door":true},{"paper":3,"is_broken":false,"is_near_door":true},{"paper":2,"is_broken":false,"is_near_door":false},{"paper":3,"is_broken":false,"is_near_door":false},{"paper":2,"is_broken":false,"is_near_door":false},{"paper":1,"is_broken":false,"is_near_door":false},{"paper":2,"is_broken":false,"is_near_door":false},{"paper":1,"is_broken":false,"is_near_door":false}],[{"paper":3,"is_broken":false,"is_near_door":false},{"paper":2,"is_broken":false,"is_near_door":false},{"paper":3,"is_broken":false,"is_near_door":false},{"paper":2,"is_broken":false,"is_near_door":false},{"paper":3,"is_broken":false,"is_near_door":false},{"paper":2,"is_broken":false,"is_near_door":false},{"paper":1,"is_broken":false,"is_near_door":false},{"paper":2,"is_broken":false,"is_near_door":false}],[{"paper":2,"is_broken":false,"is_near_door":false},{"paper":3,"is_broken":false,"is_near_door":false},{"paper":2,"is_broken":false,"is_near_door":false},{"paper":3,"is_broken":false,"is_near_door":false},{"paper":2,"is_broken":false,"is_near_door":false},{"paper":1,"is_broken":false,"is_near_door":false},{"paper":2,"is_broken":false,"is_near_door":false},{"paper":1,"is_broken":false,"is_near_door":false}],[{"paper":3,"is_broken":false,"is_near_door":false},{"paper":2,"is_broken":false,"is_near_door":false},{"paper":3,"is_broken":false,"is_near_door":false},{"paper":2,"is_broken":false,"is_near_door":false},{"paper":1,"is_broken":false,"is_near_door":false},{"is_broken":true,"is_near_door":false},{"paper":1,"is_broken":false,"is_near_door":false},{"paper":2,"is_broken":false,"is_near_door":false}],[{"paper":2,"is_broken":false,"is_near_door":false},{"paper":3,"is_broken":false,"is_near_door":false},{"paper":2,"is_broken":false,"is_near_door":false},{"paper":3,"is_broken":false,"is_near_door":false},{"paper":2,"is_broken":false,"is_near_door":false},{"paper":1,"is_broken":false,"is_near_door":false},{"paper":2,"is_broken":false,"is_near_door":false},{"paper":1,"is_broken":false,"is_near_door":false}],[{"paper":3,"is_broken":false,"is_near_door":false},{"paper":2,"is_broken":false,"is_near_door":false},{"paper":3,"is_broken":false,"is_near_door":false},{"paper":2,"is_broken":false,"is_near_door":false},{"paper":1,"is_broken":false,"is_near_door":false},{"paper":2,"is_broken":false,"is_near_door":false},{"paper":1,"is_broken":false,"is_near_door":false},{"paper":2,"is_broken":false,"is_near_door":false}]]},{"id":2,"name":"Room 102","layout":{"rows":6,"benches":3,"bench_size":2,"door":"front_right"},"grid":[[{"paper":2,"is_broken":false,"is_near_door":false},{"paper":1,"is_broken":false,"is_near_door":false},{"paper":2,"is_broken":false,"is_near_door":false},{"paper":1,"is_broken":false,"is_near_door":false},{"paper":2,"is_broken":false,"is_near_door":true},{"paper":1,"is_broken":false,"is_near_door":true}],[{"paper":1,"is_broken":false,"is_near_door":false},{"paper":2,"is_broken":false,"is_near_door":false},{"paper":1,"is_broken":false,"is_near_door":false},{"paper":2,"is_broken":false,"is_near_door":false},{"paper":1,"is_broken":false,"is_near_door":false},{"paper":2,"is_broken":false,"is_near_door":false}],[{"paper":2,"is_broken":false,"is_near_door":false},{"paper":1,"is_broken":false,"is_near_door":false},{"paper":2,"is_broken":false,"is_near_door":false},{"paper":1,"is_broken":false,"is_near_door":false},{"paper":2,"is_broken":false,"is_near_door":false},{"paper":1,"is_broken":false,"is_near_door":false}],[{"paper":1,"is_broken":false,"is_near_door":false},{"paper":2,"is_broken":false,"is_near_door":false},{"paper":1,"is_broken":false,"is_near_door":false},{"paper":2,"is_broken":false,"is_near_door":false},{"paper":1,"is_broken":false,"is_near_door":false},{"paper":2,"is_broken":false,"is_near_door":false}],[{"paper":2,"is_broken":false,"is_near_door":false},{"paper":1,"is_broken":false,"is_near_door":false},{"paper":2,"is_broken":false,"is_near_door":false},{"paper":1,"is_broken":false,"is_near_door":false},{"paper":2,"is_broken":false,"is_near_door":false},{"paper":1,"is_broken":false,"is_near_door":false}],[{"paper":1,"is_broken":false,"is_near_door":false},{"paper":2,"is_broken":false,"is_near_door":false},{"paper":1,"is_broken":false,"is_near_door":false},{"paper":2,"is_broken":false,"is_near_door":false},{"paper":1,"is_broken":false,"is_near_door":false},{"paper":2,"is_broken":false,"is_near_door":false}]]},{"id":3,"name":"Room 103","layout":{"rows":6,"benches":3,"bench_size":2,"door":"front_left"},"grid":[[{"paper":2,"is_broken":false,"is_near_door":true},{"paper":1,"is_broken":false,"is_near_door":true},{"paper":2,"is_broken":false,"is_near_door":false},{"paper":1,"is_broken":false,"is_near_door":false},{"paper":2,"is_broken":false,"is_near_door":false},{"paper":1,"is_broken":false,"is_near_door":false}],[{"paper":1,"is_broken":false,"is_near_door":false},{"paper":2,"is_broken":false,"is_near_door":false},{"paper":1,"is_broken":false,"is_near_door":false},{"paper":2,"is_broken":false,"is_near_door":false},{"paper":1,"is_broken":false,"is_near_door":false},{"paper":3,"is_broken":false,"is_near_door":false}],[{"paper":2,"is_broken":false,"is_near_door":false},{"paper":1,"is_broken":false,"is_near_door":false},{"paper":2,"is_broken":false,"is_near_door":false},{"paper":1,"is_broken":false,"is_near_door":false},{"paper":2,"is_broken":false,"is_near_door":false},{"paper":1,"is_broken":false,"is_near_door":false}],[{"paper":1,"is_broken":false,"is_near_door":false},{"paper":2,"is_broken":false,"is_near_door":false},{"paper":1,"is_broken":false,"is_near_door":false},{"paper":2,"is_broken":false,"is_near_door":false},{"paper":1,"is_broken":false,"is_near_door":false},{"paper":3,"is_broken":false,"is_near_door":false}],[{"paper":2,"is_broken":false,"is_near_door":false},{"paper":1,"is_broken":false,"is_near_door":false},{"paper":2,"is_broken":false,"is_near_door":false},{"paper":1,"is_broken":false,"is_near_door":false},{"paper":3,"is_broken":false,"is_near_door":false},{"paper":1,"is_broken":false,"is_near_door":false}],[{"is_broken":true,"is_near_door":false},{"is_broken":true,"is_near_door":false},{"paper":1,"is_broken":false,"is_near_door":false},{"paper":2,"is_broken":false,"is_near_door":false},{"paper":1,"is_broken":false,"is_near_door":false},{"paper":3,"is_broken":false,"is_near_door":false}]]},{"id":4,"name":"Library","layout":{"rows":5,"benches":3,"bench_size":3,"door":"back_left"},"grid":[[{"paper":3,"is_broken":false,"is_near_door":false},{"paper":4,"is_broken":false,"is_near_door":false},{"paper":3,"is_broken":false,"is_near_door":false},{"paper":4,"is_broken":false,"is_near_door":false},{"paper":3,"is_broken":false,"is_near_door":false},{"paper":4,"is_broken":false,"is_near_door":false},{"paper":3,"is_broken":false,"is_near_door":false},{"paper":4,"is_broken":false,"is_near_door":false},{"paper":3,"is_broken":false,"is_near_door":false}],[{"paper":4,"is_broken":false,"is_near_door":false},{"paper":3,"is_broken":false,"is_near_door":false},{"paper":4,"is_broken":false,"is_near_door":false},{"paper":3,"is_broken":false,"is_near_door":false},{"paper":4,"is_broken":false,"is_near_door":false},{"paper":3,"is_broken":false,"is_near_door":false},{"paper":4,"is_broken":false,"is_near_door":false},{"paper":3,"is_broken":false,"is_near_door":false},{"paper":4,"is_broken":false,"is_near_door":false}],[{"paper":3,"is_broken":false,"is_near_door":false},{"paper":4,"is_broken":false,"is_near_door":false},{"paper":3,"is_broken":false,"is_near_door":false},{"paper":4,"is_broken":false,"is_near_door":false},{"paper":3,"is_broken":false,"is_near_door":false},{"paper":4,"is_broken":false,"is_near_door":false},{"paper":3,"is_broken":false,"is_near_door":false},{"paper":4,"is_broken":false,"is_near_door":false},{"paper":3,"is_broken":false,"is_near_door":false}],[{"paper":4,"is_broken":false,"is_near_door":false},{"paper":3,"is_broken":false,"is_near_door":false},{"paper":4,"is_broken":false,"is_near_door":false},{"paper":3,"is_broken":false,"is_near_door":false},{"paper":4,"is_broken":false,"is_near_door":false},{"paper":3,"is_broken":false,"is_near_door":false},{"paper":4,"is_broken":false,"is_near_door":false},{"paper":3,"is_broken":false,"is_near_door":false},{"paper":4,"is_broken":false,"is_near_door":false}],[{"paper":3,"is_broken":false,"is_near_door":true},{"paper":4,"is_broken":false,"is_near_door":true},{"paper":3,"is_broken":false,"is_near_door":true},{"paper":4,"is_broken":false,"is_near_door":false},{"paper":3,"is_broken":false,"is_near_door":false},{"paper":4,"is_broken":false,"is_near_door":false},{"paper":3,"is_broken":false,"is_near_door":false},{"paper":4,"is_broken":false,"is_near_door":false},{"paper":3,"is_broken":false,"is_near_door":false}]]},{"id":5,"name":"Science Lab","layout":{"rows":5,"benches":3,"bench_size":2,"door":"front_left"},"grid":[[{"paper":3,"is_broken":false,"is_near_door":true},{"paper":4,"is_broken":false,"is_near_door":true},{"paper":3,"is_broken":false,"is_near_door":false},{"paper":4,"is_broken":false,"is_near_door":false},{"is_broken":false,"is_near_door":false},{"is_broken":false,"is_near_door":false}],[{"paper":4,"is_broken":false,"is_near_door":false},{"paper":3,"is_broken":false,"is_near_door":false},{"paper":4,"is_broken":false,"is_near_door":false},{"is_broken":false,"is_near_door":false},{"is_broken":false,"is_near_door":false},{"is_broken":false,"is_near_door":false}],[{"paper":3,"is_broken":false,"is_near_door":false},{"paper":4,"is_broken":false,"is_near_door":false},{"paper":3,"is_broken":false,"is_near_door":false},{"is_broken":false,"is_near_door":false},{"is_broken":false,"is_near_door":false},{"is_broken":false,"is_near_door":false}],[{"paper":4,"is_broken":false,"is_near_door":false},{"paper":3,"is_broken":false,"is_near_door":false},{"paper":4,"is_broken":false,"is_near_door":false},{"is_broken":false,"is_near_door":false},{"is_broken":false,"is_near_door":false},{"is_broken":false,"is_near_door":false}],[{"paper":3,"is_broken":false,"is_near_door":false},{"paper":4,"is_broken":false,"is_near_door":false},{"paper":3,"is_broken":false,"is_near_door":false},{"is_broken":false,"is_near_door":false},{"is_broken":false,"is_near_door":false},{"is_broken":false,"is_near_door":false}]]}],"is_locked":true}
