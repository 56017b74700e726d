name,x_m,y_m
Coast Road,455000,4177000
Coast Road,430000,4173000
Coast Road,417000,4162000
Coast Road,415000,4151000
Coast Road,423000,4135000
Coast Road,435000,4119000
Coast Road,463000,4117000
Pass Road,463000,4117000
Pass Road,466000,4135000
Pass Road,459000,4149000
Pass Road,477000,4161000
Pass Road,495000,4152000
Pass Road,509000,4143000
