q0 capacity 1000
t3 call q0 enqueue 1
t10 call q0 enqueue 2
t13 call q0 enqueue 3
t23 call q0 enqueue 4
t2 call q0 enqueue 5
t20 call q0 enqueue 6
t10 return ok
t15 call q0 enqueue 7
t11 call q0 dequeue
t23 return ok
t22 call q0 dequeue
t28 call q0 dequeue
t25 call q0 dequeue
t29 call q0 enqueue 12
t20 return ok
t10 call q0 dequeue
t30 call q0 enqueue 14
t26 call q0 dequeue
t31 call q0 dequeue
t4 call q0 dequeue
t12 call q0 enqueue 18
t6 call q0 dequeue
t15 return ok
t3 return ok
t15 call q0 enqueue 20
t1 call q0 enqueue 21
t0 call q0 enqueue 22
t22 return 2
t7 call q0 enqueue 23
t2 return ok
t9 call q0 dequeue
t5 call q0 dequeue
t1 return ok
t8 call q0 enqueue 26
t20 call q0 dequeue
t21 call q0 enqueue 28
t8 return ok
t14 call q0 dequeue
t4 return 6
z call q0 enqueue 0
z return full
t14 return 5
t23 call q0 dequeue
t17 call q0 enqueue 31
t24 call q0 enqueue 32
t6 return 1
t14 call q0 enqueue 33
t29 return ok
t1 call q0 dequeue
t26 return 12
t19 call q0 dequeue
t3 call q0 dequeue
t29 call q0 dequeue
t4 call q0 enqueue 38
t23 return 26
t7 return ok
t25 return 7
t8 call q0 enqueue 39
t7 call q0 enqueue 40
t5 return 20
t1 return 32
t10 return 4
t15 return ok
t14 return ok
t24 return ok
t17 return ok
t31 return 23
t30 return ok
t13 return ok
t21 return ok
t4 return ok
t3 return 38
t12 return ok
t19 return 28
t7 return ok
t0 return ok
t9 return 3
t28 return 22
t29 return 14
t20 return 18
t11 return 21
t8 return ok
