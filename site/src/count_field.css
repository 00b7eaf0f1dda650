.count { display: flex; align-items: center; justify-content: space-between }
.count input { width: 5.5rem }
