q0 capacity 1000
t5 call q0 enqueue 1
t0 call q0 dequeue
t1 call q0 dequeue
t3 call q0 enqueue 4
t6 call q0 enqueue 5
t6 return timeout
t3 return timeout
t4 call q0 enqueue 6
t2 call q0 dequeue
t3 call q0 enqueue 8
t1 return empty
t7 call q0 dequeue
t1 call q0 dequeue
t5 return ok
t0 return empty
t5 call q0 dequeue
t7 return empty
t1 return 6
t1 call q0 dequeue
t4 return ok
t7 call q0 dequeue
t5 return timeout
t4 call q0 dequeue
t6 call q0 dequeue
t7 return timeout
t2 return empty
t0 call q0 dequeue
t2 call q0 enqueue 17
t2 return ok
t6 return empty
t7 call q0 enqueue 18
t1 return 1
t1 call q0 dequeue
t1 return timeout
t5 call q0 enqueue 20
t1 call q0 enqueue 21
t5 return ok
t2 call q0 enqueue 22
t0 return 17
t5 call q0 dequeue
t3 return ok
t3 call q0 dequeue
t4 return empty
t5 return 18
t5 call q0 enqueue 25
t1 return ok
t0 call q0 dequeue
t6 call q0 enqueue 27
t2 return ok
t1 call q0 enqueue 28
t2 call q0 dequeue
t7 return ok
t2 return timeout
t1 return ok
t3 return 5
t6 return ok
t5 return ok
t6 call q0 dequeue
t0 return 22
t0 call q0 enqueue 31
t7 call q0 dequeue
t5 call q0 dequeue
t1 call q0 enqueue 34
t4 call q0 dequeue
t3 call q0 enqueue 36
t7 return 28
t7 call q0 enqueue 37
t3 return ok
t4 return 27
t2 call q0 enqueue 38
t3 call q0 dequeue
t6 return 34
t5 return timeout
t4 call q0 enqueue 40
t2 return ok
t4 return ok
t7 return ok
t4 call q0 dequeue
t4 return timeout
t1 return ok
t0 return ok
t4 call q0 enqueue 42
t3 return 36
t4 return timeout
t4 call q0 enqueue 43
t2 call q0 enqueue 44
t0 call q0 enqueue 45
t7 call q0 dequeue
t1 call q0 dequeue
t6 call q0 dequeue
t3 call q0 enqueue 49
t2 return timeout
t4 return ok
t0 return ok
t7 return timeout
t5 call q0 enqueue 50
t4 call q0 enqueue 51
t0 call q0 enqueue 52
t7 call q0 dequeue
t1 return timeout
t2 call q0 dequeue
t7 return timeout
t0 return ok
t6 return 38
t0 call q0 enqueue 55
t0 return timeout
t6 call q0 dequeue
t0 call q0 enqueue 57
t1 call q0 dequeue
t7 call q0 dequeue
t3 return ok
t7 return 40
t0 return ok
t7 call q0 dequeue
t1 return 31
t4 return ok
t3 call q0 dequeue
t7 return timeout
t7 call q0 dequeue
t3 return timeout
t5 return timeout
t4 call q0 dequeue
t3 call q0 dequeue
t7 return 43
t7 call q0 enqueue 65
t2 return 37
t1 call q0 enqueue 66
t5 call q0 enqueue 67
t4 return timeout
t4 call q0 enqueue 68
t6 return 55
t6 call q0 dequeue
t0 call q0 enqueue 70
t2 call q0 enqueue 71
t4 return ok
t4 call q0 dequeue
t7 return ok
t3 return timeout
t5 return ok
t5 call q0 dequeue
t3 call q0 dequeue
t3 return timeout
t3 call q0 enqueue 75
t7 call q0 dequeue
t0 return timeout
t6 return 67
t1 return ok
t7 return 71
t1 call q0 enqueue 77
t7 call q0 dequeue
t0 call q0 dequeue
t2 return ok
t6 call q0 enqueue 80
t4 return 51
t4 call q0 enqueue 81
t4 return timeout
t1 return ok
t5 return 66
t5 call q0 enqueue 82
t6 return ok
t7 return 65
t3 return ok
t4 call q0 dequeue
t7 call q0 dequeue
t2 call q0 enqueue 85
t0 return 70
t0 call q0 enqueue 86
t7 return 77
t1 call q0 dequeue
t7 call q0 enqueue 88
t6 call q0 dequeue
t5 return ok
t3 call q0 enqueue 90
t7 return ok
t7 call q0 dequeue
t0 return ok
t0 call q0 enqueue 92
t4 return 75
t4 call q0 enqueue 93
t1 return timeout
t3 return timeout
t7 return 42
t4 return ok
t3 call q0 dequeue
t7 call q0 dequeue
t1 call q0 enqueue 96
t5 call q0 dequeue
t1 return ok
t7 return 82
t1 call q0 enqueue 98
t4 call q0 enqueue 99
t2 return ok
t3 return 88
t7 call q0 dequeue
t5 return timeout
t0 return ok
t3 call q0 enqueue 101
t2 call q0 dequeue
t0 call q0 dequeue
t5 call q0 enqueue 104
t5 return timeout
t5 call q0 dequeue
t1 return ok
t7 return timeout
t2 return 93
t4 return ok
t0 return 90
t5 return 85
t2 call q0 enqueue 106
t1 call q0 dequeue
t5 call q0 dequeue
t2 return timeout
t2 call q0 enqueue 109
t7 call q0 enqueue 110
t0 call q0 enqueue 111
t6 return timeout
t2 return ok
t6 call q0 dequeue
t2 call q0 enqueue 113
t3 return timeout
t6 return 98
t7 return ok
t7 call q0 enqueue 114
t1 return timeout
t6 call q0 enqueue 115
t7 return ok
t0 return ok
t0 call q0 dequeue
t2 return timeout
t1 call q0 enqueue 117
t7 call q0 dequeue
t2 call q0 enqueue 119
t5 return 109
t5 call q0 dequeue
t7 return timeout
t3 call q0 dequeue
t4 call q0 dequeue
t7 call q0 enqueue 123
t5 return 111
t0 return 110
t5 call q0 dequeue
t3 return timeout
t6 return ok
t0 call q0 enqueue 125
t0 return timeout
t4 return timeout
t4 call q0 enqueue 126
t2 return ok
t2 call q0 enqueue 127
t5 return 119
t7 return ok
t0 call q0 dequeue
t6 call q0 enqueue 129
t4 return ok
t7 call q0 enqueue 130
t6 return ok
t0 return timeout
t4 call q0 enqueue 131
t6 call q0 enqueue 132
t3 call q0 dequeue
t0 call q0 enqueue 134
t2 return ok
t7 return ok
t2 call q0 enqueue 135
t1 return timeout
t0 return timeout
t0 call q0 dequeue
t1 call q0 enqueue 137
t6 return timeout
t3 return 117
t1 return ok
t4 return ok
t3 call q0 enqueue 138
t6 call q0 enqueue 139
t4 call q0 enqueue 140
t5 call q0 dequeue
t7 call q0 dequeue
t1 call q0 enqueue 143
t0 return 123
t3 return ok
t1 return ok
t1 call q0 enqueue 144
t6 return ok
t3 call q0 enqueue 145
t2 return ok
t0 call q0 dequeue
t2 call q0 dequeue
t5 return 126
t4 return ok
t7 return 104
t3 return ok
t5 call q0 enqueue 148
t2 return 127
t4 call q0 enqueue 149
t1 return ok
t3 call q0 enqueue 150
t2 call q0 dequeue
t6 call q0 dequeue
t6 return 130
t3 return ok
t7 call q0 enqueue 153
t1 call q0 enqueue 154
t6 call q0 enqueue 155
t0 return 129
t1 return timeout
t3 call q0 enqueue 156
t5 return ok
t7 return ok
t6 return ok
t5 call q0 enqueue 157
t6 call q0 enqueue 158
t1 call q0 dequeue
t6 return ok
t7 call q0 dequeue
t2 return 132
t4 return ok
t6 call q0 enqueue 161
t4 call q0 enqueue 162
t1 return 134
t4 return ok
t5 return ok
t5 call q0 dequeue
t1 call q0 dequeue
t2 call q0 enqueue 165
t4 call q0 enqueue 166
t3 return ok
t7 return 131
t1 return 135
t2 return ok
t7 call q0 dequeue
t0 call q0 dequeue
t7 return 137
t1 call q0 dequeue
t0 return timeout
t2 call q0 enqueue 170
t3 call q0 enqueue 171
t6 return ok
t4 return ok
t6 call q0 dequeue
t4 call q0 dequeue
t7 call q0 enqueue 174
t5 return 138
t1 return 143
t4 return timeout
t0 call q0 dequeue
t1 call q0 enqueue 176
t0 return 140
t4 call q0 dequeue
t0 call q0 dequeue
t6 return 125
t7 return timeout
t6 call q0 enqueue 179
t2 return ok
t0 return 139
t2 call q0 enqueue 180
t7 call q0 dequeue
t4 return 145
t0 call q0 enqueue 182
t1 return ok
t2 return ok
t1 call q0 dequeue
t2 call q0 enqueue 184
t7 return 148
t5 call q0 enqueue 185
t3 return ok
t0 return ok
t2 return ok
t0 call q0 dequeue
t2 call q0 dequeue
t7 call q0 dequeue
t3 call q0 dequeue
t6 return ok
t4 call q0 dequeue
t7 return 144
t5 return ok
t7 call q0 enqueue 191
t3 return timeout
t4 return 150
t6 call q0 enqueue 192
t5 call q0 dequeue
t0 return timeout
t4 call q0 dequeue
t6 return ok
t0 call q0 enqueue 195
t3 call q0 enqueue 196
t7 return ok
t7 call q0 enqueue 197
t1 return 155
t1 call q0 dequeue
t1 return timeout
t6 call q0 dequeue
t5 return 157
t5 call q0 enqueue 200
t0 return ok
t7 return ok
t4 return 158
t7 call q0 enqueue 201
t3 return ok
t3 call q0 dequeue
t5 return timeout
t4 call q0 enqueue 203
t5 call q0 enqueue 204
t6 return 154
t2 return 153
t4 return ok
t1 call q0 dequeue
t0 call q0 enqueue 206
t7 return timeout
t6 call q0 enqueue 207
t4 call q0 enqueue 208
t5 return timeout
t5 call q0 enqueue 209
t7 call q0 enqueue 210
t3 return 156
t0 return ok
t2 call q0 enqueue 211
t3 call q0 enqueue 212
t7 return ok
t2 return timeout
t3 return timeout
t7 call q0 enqueue 213
t5 return ok
t1 return 165
t1 call q0 dequeue
t7 return ok
t0 call q0 enqueue 215
t5 call q0 enqueue 216
t1 return timeout
t1 call q0 enqueue 217
t5 return timeout
t2 call q0 dequeue
t4 return ok
t7 call q0 dequeue
t0 return ok
t0 call q0 enqueue 220
t7 return 161
t6 return ok
t5 call q0 dequeue
t3 call q0 dequeue
t4 call q0 enqueue 223
t4 return ok
t3 return 174
t4 call q0 dequeue
t3 call q0 dequeue
t7 call q0 dequeue
t0 return timeout
t1 return ok
t0 call q0 dequeue
t2 return 182
t3 return 176
t5 return 170
t6 call q0 enqueue 228
t1 call q0 enqueue 229
t3 call q0 dequeue
t4 return 180
t3 return timeout
t0 return timeout
t5 call q0 dequeue
t1 return ok
t4 call q0 enqueue 232
t5 return timeout
t6 return ok
t1 call q0 dequeue
t7 return 179
t5 call q0 enqueue 234
t2 call q0 dequeue
t7 call q0 enqueue 236
t0 call q0 enqueue 237
t3 call q0 dequeue
t1 return 171
t4 return ok
t7 return ok
t6 call q0 dequeue
t4 call q0 dequeue
t7 call q0 dequeue
t6 return timeout
t2 return 192
t2 call q0 dequeue
t3 return timeout
t6 call q0 dequeue
t0 return ok
t7 return 196
t3 call q0 enqueue 244
t7 call q0 enqueue 245
t5 return ok
t4 return 197
t5 call q0 dequeue
t0 call q0 dequeue
t1 call q0 dequeue
t3 return timeout
t2 return 195
t4 call q0 dequeue
t1 return 200
t7 return ok
t1 call q0 enqueue 250
t2 call q0 dequeue
t4 return timeout
t7 call q0 enqueue 252
t4 call q0 dequeue
t5 return 201
t6 return timeout
t6 call q0 enqueue 254
t6 return timeout
t5 call q0 enqueue 255
t3 call q0 dequeue
t6 call q0 enqueue 257
t2 return 204
t7 return timeout
t0 return timeout
t5 return ok
t5 call q0 dequeue
t7 call q0 enqueue 259
t7 return timeout
t5 return 209
t2 call q0 dequeue
t5 call q0 enqueue 261
t4 return 203
t2 return 206
t6 return ok
t4 call q0 dequeue
t2 call q0 dequeue
t0 call q0 enqueue 264
t2 return timeout
t7 call q0 enqueue 265
t6 call q0 enqueue 266
t3 return 213
t3 call q0 dequeue
t2 call q0 enqueue 268
t3 return 207
t5 return ok
t2 return timeout
t1 return ok
t1 call q0 dequeue
t2 call q0 dequeue
t5 call q0 dequeue
t3 call q0 dequeue
t7 return ok
t0 return ok
t4 return 208
t0 call q0 enqueue 273
t4 call q0 dequeue
t1 return 215
t5 return 220
t7 call q0 enqueue 275
t6 return ok
t1 call q0 enqueue 276
t2 return 217
t4 return 229
t3 return 212
t3 call q0 dequeue
t7 return ok
t2 call q0 dequeue
t7 call q0 dequeue
t4 call q0 enqueue 280
t5 call q0 enqueue 281
t2 return 234
t2 call q0 enqueue 282
t5 return ok
t0 return ok
t6 call q0 dequeue
t4 return timeout
t0 call q0 dequeue
t5 call q0 dequeue
t1 return timeout
t0 return timeout
t1 call q0 dequeue
t5 return timeout
t4 call q0 enqueue 287
t4 return ok
t2 return ok
t3 return timeout
t6 return 232
t4 call q0 dequeue
t5 call q0 enqueue 289
t7 return 228
t6 call q0 dequeue
t3 call q0 enqueue 291
t1 return 237
t7 call q0 enqueue 292
t6 return 245
t0 call q0 dequeue
t7 return ok
t6 call q0 dequeue
t1 call q0 enqueue 295
t4 return 252
t0 return timeout
t4 call q0 enqueue 296
t0 call q0 enqueue 297
t7 call q0 dequeue
t0 return timeout
t2 call q0 enqueue 299
t4 return ok
t5 return timeout
t2 return ok
t1 return ok
t0 call q0 dequeue
t3 return timeout
t0 return 261
t7 return 257
t6 return 254
z call q0 enqueue 0
z return full
