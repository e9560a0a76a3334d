q0 capacity 16
t16 call q0 enqueue 4
t29 call q0 dequeue
t7 call q0 dequeue
t24 call q0 enqueue 4
t13 call q0 enqueue 2
t8 call q0 enqueue 1
t0 call q0 dequeue
t10 call q0 enqueue 2
t12 call q0 dequeue
t24 return ok
t23 call q0 dequeue
t21 call q0 enqueue 2
t19 call q0 enqueue 2
t30 call q0 enqueue 0
t1 call q0 enqueue 3
t26 call q0 enqueue 3
t0 return 4
t11 call q0 dequeue
t22 call q0 enqueue 3
t2 call q0 enqueue 0
t23 return empty
t5 call q0 enqueue 2
t3 call q0 enqueue 4
t25 call q0 dequeue
t6 call q0 enqueue 3
t29 return empty
t31 call q0 enqueue 3
t24 call q0 dequeue
t17 call q0 dequeue
t22 return ok
t2 return ok
t23 call q0 enqueue 3
t18 call q0 enqueue 1
t0 call q0 dequeue
t20 call q0 enqueue 3
t22 call q0 enqueue 2
t26 return ok
t11 return 2
t28 call q0 enqueue 2
t10 return ok
t5 return ok
t26 call q0 dequeue
t11 call q0 enqueue 1
t2 call q0 enqueue 1
t8 return ok
t26 return 2
t4 call q0 dequeue
t23 return ok
t26 call q0 enqueue 4
t18 return ok
t8 call q0 dequeue
t23 call q0 enqueue 1
t24 return 3
t12 return 4
t5 call q0 enqueue 0
t9 call q0 enqueue 4
t27 call q0 enqueue 3
t24 call q0 enqueue 1
t16 return ok
t19 return ok
t19 call q0 enqueue 2
t1 return ok
t17 return 2
t30 return ok
t15 call q0 dequeue
t18 call q0 enqueue 3
t30 call q0 dequeue
t8 return 0
t16 call q0 dequeue
t12 call q0 dequeue
t29 call q0 dequeue
t27 return ok
t30 return 1
t27 call q0 dequeue
t17 call q0 enqueue 0
t1 call q0 dequeue
t25 return 3
t3 return ok
t7 return 2
t8 call q0 enqueue 3
t11 return ok
t10 call q0 enqueue 4
t25 call q0 enqueue 0
t20 return ok
t31 return full
t18 return ok
t18 call q0 enqueue 2
t15 return 0
t11 call q0 enqueue 0
t7 call q0 enqueue 1
t29 return 3
t20 call q0 enqueue 4
t24 return ok
t9 return ok
t14 call q0 dequeue
t26 return ok
t22 return ok
t19 return ok
t11 return ok
t25 return full
t28 return ok
t18 return ok
t5 return ok
t1 return 1
t12 return 4
t16 return 1
t6 return ok
t13 return ok
t17 return full
t4 return 1
t0 return 2
t23 return full
t27 return 3
t10 return ok
t21 return ok
t2 return ok
t7 return ok
t20 return ok
t8 return ok
t14 return 3
