t7 call r0 write 1
t27 call r0 cas 1 2
t47 call r0 read
t3 call r0 cas 3 4
t21 call r0 read
t41 call r0 cas 5 6
t23 call r0 cas 5 7
t46 call r0 write 8
t20 call r0 cas 7 9
t31 call r0 write 10
t58 call r0 cas 0 11
t34 call r0 cas 11 12
t52 call r0 write 13
t9 call r0 read
t13 call r0 read
t4 call r0 cas 1 16
t3 return false
t0 call r0 read
t14 call r0 write 18
t5 call r0 write 19
t28 call r0 write 20
t16 call r0 write 21
t18 call r0 cas 1 22
t53 call r0 write 23
t29 call r0 cas 7 24
t56 call r0 cas 21 25
t20 return false
t30 call r0 read
t13 return 11
t59 call r0 read
t55 call r0 read
t12 call r0 cas 23 29
t15 call r0 write 30
t39 call r0 write 31
t25 call r0 write 32
t62 call r0 read
t47 return 1
t47 call r0 write 34
t50 call r0 read
t42 call r0 read
t60 call r0 write 37
t61 call r0 write 38
t54 call r0 cas 20 39
t18 return false
t11 call r0 write 40
t49 call r0 cas 20 41
t36 call r0 cas 20 42
t20 call r0 write 43
t18 call r0 cas 24 44
t35 call r0 write 45
t10 call r0 read
t51 call r0 read
t40 call r0 read
t2 call r0 write 49
t24 call r0 cas 32 50
t22 call r0 read
t8 call r0 write 52
t34 return true
t17 call r0 write 53
t37 call r0 read
t46 return ok
t63 call r0 cas 32 55
t38 call r0 cas 32 56
t19 call r0 read
t58 return true
t7 return ok
t48 call r0 read
t42 return 10
t56 return false
t27 return false
t12 return false
t17 return ok
t43 call r0 cas 48 59
t56 call r0 write 60
t16 return ok
t55 return 32
t26 call r0 write 61
t11 return ok
t47 return ok
t11 call r0 cas 53 62
t58 call r0 read
t13 call r0 cas 37 64
t22 return 34
t1 call r0 read
t18 return false
t6 call r0 write 66
t17 call r0 cas 37 67
t7 call r0 write 68
t30 return 34
t16 call r0 read
t43 return false
t19 return 34
t48 return 34
t18 call r0 write 70
t12 call r0 cas 43 71
t3 call r0 write 72
t33 call r0 cas 19 73
t28 return ok
t25 return ok
t23 return false
t20 return ok
t34 call r0 write 74
t25 call r0 write 75
t58 return 52
t32 call r0 write 76
t43 call r0 cas 52 77
t60 return ok
t56 return ok
t27 call r0 write 78
t35 return ok
t30 call r0 read
t42 call r0 read
t31 return ok
t50 return 18
t58 call r0 read
t0 return 8
t51 return 32
t46 call r0 cas 78 82
t6 return ok
t17 return false
t39 return ok
t6 call r0 cas 12 83
t46 return false
t35 call r0 read
t3 return ok
t55 call r0 cas 20 85
t5 return ok
t45 call r0 read
t31 call r0 write 87
t14 return ok
t0 call r0 write 88
t28 call r0 read
t19 call r0 cas 6 90
t23 call r0 cas 76 91
t57 call r0 read
t32 return ok
t56 call r0 write 93
t50 call r0 read
t31 return ok
t59 return 19
t20 call r0 cas 38 95
t31 call r0 cas 38 96
t59 call r0 cas 38 97
t49 return false
t46 call r0 read
t22 call r0 read
t52 return ok
t51 call r0 cas 38 100
t1 return 70
t41 return false
t61 return ok
t3 call r0 read
t26 return ok
t21 return 34
t27 return ok
t47 call r0 cas 69 102
t28 return 13
t50 return 88
t60 call r0 cas 88 103
t17 call r0 read
t64 call r0 write 105
t2 return ok
t39 call r0 read
t9 return 34
t9 call r0 read
t26 call r0 write 108
t59 return false
t29 return false
t25 return ok
t2 call r0 read
t17 return 74
t53 return ok
t37 return 34
t11 return false
t19 return false
t16 return 52
t29 call r0 write 110
t42 return 93
t23 return false
t5 call r0 cas 108 111
t28 call r0 cas 108 112
t30 return 78
t51 return true
t6 return false
t14 call r0 read
t43 return false
t21 call r0 read
t24 return false
t48 call r0 write 115
t32 call r0 write 116
t63 return false
t37 call r0 write 117
t9 return 108
t52 call r0 cas 114 118
t27 call r0 write 119
t16 call r0 read
t9 call r0 cas 117 121
t11 call r0 cas 117 122
t50 call r0 read
t51 call r0 read
t3 return 74
t6 call r0 write 125
t37 return ok
t5 return false
t56 return ok
t32 return ok
t53 call r0 cas 125 126
t61 call r0 read
t6 return ok
t19 call r0 cas 125 128
t60 return false
t42 call r0 read
t3 call r0 read
t13 return false
t23 call r0 read
t6 call r0 read
t0 return ok
t25 call r0 read
t26 return ok
t0 call r0 write 134
t39 return 74
t39 call r0 read
t54 return false
t12 return false
t8 return ok
t61 return 110
t55 return false
t43 call r0 write 136
t60 call r0 read
t14 return 108
t56 call r0 read
t54 call r0 read
t34 return ok
t23 return 125
t64 return ok
t0 return ok
t35 return 125
t14 call r0 write 140
t63 call r0 read
t41 call r0 write 142
t5 call r0 cas 104 143
t38 return false
t30 call r0 read
t3 return 110
t49 call r0 read
t32 call r0 write 146
t10 return 32
t13 call r0 read
t34 call r0 cas 55 148
t61 call r0 read
t59 call r0 write 150
t18 return ok
t23 call r0 cas 119 151
t27 return ok
t46 return 38
t62 return 43
t43 return ok
t35 call r0 read
t0 call r0 write 153
t27 call r0 write 154
t37 call r0 write 155
t38 call r0 write 156
t33 return false
t10 call r0 write 157
t46 call r0 read
t1 call r0 read
t31 return false
t34 return false
t0 return ok
t0 call r0 write 160
t24 call r0 read
t2 return 125
t15 return ok
t53 return false
t26 call r0 cas 150 162
t59 return ok
t28 return false
t53 call r0 write 163
t25 return 150
t13 return 142
t43 call r0 read
t38 return ok
t64 call r0 read
t51 return 68
t41 return ok
t17 call r0 cas 156 166
t47 return false
t27 return ok
t39 return 68
t62 call r0 cas 17 167
t38 call r0 cas 154 168
t59 call r0 cas 154 169
t15 call r0 write 170
t6 return 136
t12 call r0 cas 154 171
t31 call r0 cas 154 172
t27 call r0 write 173
t35 return 142
t3 call r0 read
t39 call r0 cas 157 175
t64 return 156
t42 return 134
t19 return false
t51 call r0 write 176
t11 return false
t5 return false
t41 call r0 write 177
t18 call r0 read
t5 call r0 write 179
t22 return 108
t19 call r0 read
t23 return false
t43 return 154
t36 return false
t30 return 157
t6 call r0 write 181
t23 call r0 read
t61 return 150
t55 call r0 cas 140 183
t60 return 150
t9 return false
t28 call r0 write 184
t56 return 134
t16 return 119
t2 call r0 read
t19 return 140
t8 call r0 write 186
t63 return 150
t7 return ok
t43 call r0 read
t9 call r0 cas 146 188
t16 call r0 write 189
t1 return 154
t45 return 125
t34 call r0 read
t53 return ok
t52 return false
t40 return 134
t36 call r0 cas 170 191
t15 return ok
t33 call r0 write 192
t62 return false
t31 return false
t19 call r0 write 193
t61 call r0 read
t31 call r0 write 195
t1 call r0 read
t7 call r0 cas 192 197
t30 call r0 cas 192 198
t40 call r0 cas 73 199
t21 return 154
t17 return false
t63 call r0 write 200
t34 return 155
t13 call r0 cas 162 201
t53 call r0 write 202
t36 return false
t47 call r0 cas 179 203
t60 call r0 cas 179 204
t57 return 192
t50 return 150
t49 return 140
t5 return ok
t37 return ok
t49 call r0 cas 193 205
t22 call r0 read
t54 return 150
t11 call r0 cas 200 207
t25 call r0 read
t17 call r0 write 209
t36 call r0 write 210
t24 return 200
t10 return ok
t14 return ok
t14 call r0 cas 189 211
t39 return false
t24 call r0 read
t49 return false
t39 call r0 write 213
t34 call r0 write 214
t51 return ok
t63 return ok
t0 return ok
t45 call r0 cas 210 215
t35 call r0 cas 184 216
t55 return false
t50 call r0 cas 101 217
t49 call r0 write 218
t18 return 140
t0 call r0 write 219
t10 call r0 cas 17 220
t14 return false
t22 return 195
t42 call r0 cas 30 221
t30 return false
t48 return ok
t62 call r0 write 222
t36 return ok
t32 return ok
t52 call r0 write 223
t15 call r0 cas 177 224
t54 call r0 read
t9 return false
t9 call r0 cas 223 226
t63 call r0 cas 88 227
t26 return false
t38 return false
t56 call r0 cas 222 228
t22 call r0 cas 60 229
t28 return ok
t42 return false
t62 return ok
t24 return 222
t24 call r0 read
t57 call r0 cas 162 231
t42 call r0 cas 137 232
t65 call r0 cas 2 233
t27 return ok
t66 call r0 write 234
t27 call r0 write 235
t12 return false
t64 call r0 write 236
t7 return false
t32 call r0 write 237
t50 return false
t18 call r0 write 238
t55 call r0 read
t21 call r0 write 240
t37 call r0 read
t52 return ok
t64 return ok
t63 return false
t39 return ok
t41 return ok
t63 call r0 read
t60 return false
t43 return 223
t50 call r0 write 243
t66 return ok
t52 call r0 read
t22 return false
t38 call r0 write 245
t41 call r0 cas 219 246
t40 return false
t10 return false
t10 call r0 read
t64 call r0 write 248
t34 return ok
t67 call r0 read
t60 call r0 write 250
t8 return ok
t36 call r0 read
t27 return ok
t42 return false
t54 return 222
t31 return ok
t0 return ok
t28 call r0 write 252
t45 return false
t66 call r0 cas 235 253
t26 call r0 read
t12 call r0 read
t14 call r0 cas 240 256
t36 return 235
t0 call r0 write 257
t1 return 222
t63 return 235
t2 return 222
t34 call r0 cas 252 258
t31 call r0 read
t36 call r0 cas 252 260
t2 call r0 cas 37 261
t29 return ok
t32 return ok
t54 call r0 write 262
t30 call r0 cas 252 263
t37 return 235
t15 return false
t63 call r0 cas 252 264
t27 call r0 write 265
t48 call r0 write 266
t62 call r0 cas 245 267
t50 return ok
t32 call r0 read
t40 call r0 write 269
t16 return ok
t1 call r0 read
t35 return false
t37 call r0 write 271
t7 call r0 read
t24 return 234
t16 call r0 cas 224 273
t15 call r0 cas 250 274
t63 return false
t29 call r0 cas 227 275
t9 return false
t55 return 234
t42 call r0 read
t65 return false
t28 return ok
t9 call r0 write 277
t60 return ok
t56 return false
t50 call r0 write 278
t56 call r0 read
t2 return false
t51 call r0 read
t5 call r0 read
t63 call r0 cas 266 282
t65 call r0 read
t48 return ok
t47 return false
t30 return false
t29 return false
t35 call r0 read
t12 return 250
t28 call r0 cas 269 285
t16 return false
t48 call r0 write 286
t32 return 271
t8 call r0 write 287
t65 return 262
t16 call r0 write 288
t30 call r0 write 289
t34 return false
t24 call r0 cas 131 290
t42 return 266
t67 return 240
t60 call r0 write 291
t59 return false
t45 call r0 cas 181 292
t6 return ok
t3 return 240
t44 call r0 read
t1 return 271
t47 call r0 cas 278 294
t2 call r0 cas 278 295
t41 return false
t61 return 195
t22 call r0 cas 248 296
t11 return false
t59 call r0 cas 18 297
t12 call r0 write 298
t40 return ok
t27 return ok
t10 return 252
t52 return 269
t65 call r0 read
t6 call r0 cas 112 300
t66 return false
t53 return ok
t59 return false
t49 return ok
t16 return ok
t54 return ok
t30 return ok
t21 return ok
t48 return ok
t60 return ok
t65 return 243
