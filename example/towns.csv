name,x_m,y_m
Ashford,459000,4149000
Brookvale,477000,4161000
Eastgate,509000,4143000
Northmoor,455000,4177000
Southwick,463000,4117000
Port Lorn,415000,4151000
