date,height_m,speed_m_s,from_degrees
2024-01-03,0,2.4,261
2024-01-03,1500,6.1,249
2024-01-03,3000,9.8,269
2024-01-03,6000,18.5,266
2024-01-03,10000,27.2,253
2024-01-03,15000,16.1,264
2024-01-11,0,2.6,270
2024-01-11,1500,7.3,289
2024-01-11,3000,11.9,290
2024-01-11,6000,22.7,284
2024-01-11,10000,33.6,298
2024-01-11,15000,19.7,293
2024-01-18,0,7.3,269
2024-01-18,1500,10.4,278
2024-01-18,3000,13.6,265
2024-01-18,6000,21.0,247
2024-01-18,10000,28.4,241
2024-01-18,15000,18.9,250
2024-01-26,0,7.2,351
2024-01-26,1500,11.6,335
2024-01-26,3000,16.1,324
2024-01-26,6000,26.5,294
2024-01-26,10000,36.9,300
2024-01-26,15000,23.5,284
2024-02-02,0,3.0,200
2024-02-02,1500,6.1,208
2024-02-02,3000,9.2,231
2024-02-02,6000,16.5,230
2024-02-02,10000,23.7,232
2024-02-02,15000,14.4,228
2024-02-10,0,4.1,173
2024-02-10,1500,7.5,192
2024-02-10,3000,10.9,211
2024-02-10,6000,18.9,239
2024-02-10,10000,26.9,241
2024-02-10,15000,16.6,241
2024-02-18,0,7.4,270
2024-02-18,1500,10.0,254
2024-02-18,3000,12.5,244
2024-02-18,6000,18.4,234
2024-02-18,10000,24.4,239
2024-02-18,15000,16.7,226
2024-02-25,0,4.8,216
2024-02-25,1500,8.6,221
2024-02-25,3000,12.4,242
2024-02-25,6000,21.3,233
2024-02-25,10000,30.1,244
2024-02-25,15000,18.7,231
2024-03-04,0,4.5,268
2024-03-04,1500,9.2,284
2024-03-04,3000,14.0,280
2024-03-04,6000,25.0,291
2024-03-04,10000,36.1,286
2024-03-04,15000,21.9,293
2024-03-11,0,7.8,303
2024-03-11,1500,11.0,302
2024-03-11,3000,14.3,304
2024-03-11,6000,21.9,300
2024-03-11,10000,29.5,300
2024-03-11,15000,19.7,293
2024-03-19,0,3.2,252
2024-03-19,1500,7.3,256
2024-03-19,3000,11.4,256
2024-03-19,6000,20.9,262
2024-03-19,10000,30.3,266
2024-03-19,15000,18.1,259
2024-03-27,0,8.0,218
2024-03-27,1500,10.3,235
2024-03-27,3000,12.6,249
2024-03-27,6000,17.9,259
2024-03-27,10000,23.3,278
2024-03-27,15000,16.4,271
2024-04-03,0,3.5,287
2024-04-03,1500,7.2,288
2024-04-03,3000,10.9,265
2024-04-03,6000,19.5,265
2024-04-03,10000,28.1,264
2024-04-03,15000,17.0,264
2024-04-11,0,7.2,279
2024-04-11,1500,9.9,285
2024-04-11,3000,12.6,295
2024-04-11,6000,18.9,290
2024-04-11,10000,25.2,301
2024-04-11,15000,17.1,294
2024-04-18,0,5.0,243
2024-04-18,1500,7.6,275
2024-04-18,3000,10.2,293
2024-04-18,6000,16.3,319
2024-04-18,10000,22.4,307
2024-04-18,15000,14.6,321
2024-04-26,0,5.9,176
2024-04-26,1500,6.5,187
2024-04-26,3000,7.1,209
2024-04-26,6000,8.5,228
2024-04-26,10000,10.0,241
2024-04-26,15000,8.1,256
2024-05-04,0,6.0,248
2024-05-04,1500,10.1,272
2024-05-04,3000,14.1,272
2024-05-04,6000,23.6,289
2024-05-04,10000,33.1,292
2024-05-04,15000,20.9,279
2024-05-11,0,5.4,253
2024-05-11,1500,8.3,237
2024-05-11,3000,11.1,249
2024-05-11,6000,17.8,248
2024-05-11,10000,24.5,247
2024-05-11,15000,15.9,246
2024-05-19,0,7.3,230
2024-05-19,1500,9.2,240
2024-05-19,3000,11.1,260
2024-05-19,6000,15.7,279
2024-05-19,10000,20.2,289
2024-05-19,15000,14.4,274
2024-05-26,0,5.2,344
2024-05-26,1500,5.7,348
2024-05-26,3000,6.3,347
2024-05-26,6000,7.6,354
2024-05-26,10000,9.0,5
2024-05-26,15000,7.2,354
2024-06-03,0,2.1,295
2024-06-03,1500,4.1,306
2024-06-03,3000,6.2,289
2024-06-03,6000,11.0,302
2024-06-03,10000,15.9,299
2024-06-03,15000,9.7,287
2024-06-11,0,4.9,293
2024-06-11,1500,7.0,301
2024-06-11,3000,9.0,319
2024-06-11,6000,13.9,329
2024-06-11,10000,18.7,333
2024-06-11,15000,12.5,323
2024-06-18,0,7.3,170
2024-06-18,1500,8.4,171
2024-06-18,3000,9.5,171
2024-06-18,6000,12.1,166
2024-06-18,10000,14.6,156
2024-06-18,15000,11.3,163
2024-06-26,0,2.9,219
2024-06-26,1500,4.2,226
2024-06-26,3000,5.5,215
2024-06-26,6000,8.4,226
2024-06-26,10000,11.4,230
2024-06-26,15000,7.6,229
2024-07-03,0,4.9,263
2024-07-03,1500,5.1,258
2024-07-03,3000,5.2,248
2024-07-03,6000,5.6,241
2024-07-03,10000,6.0,231
2024-07-03,15000,5.5,237
2024-07-11,0,5.7,22
2024-07-11,1500,6.0,61
2024-07-11,3000,6.2,58
2024-07-11,6000,6.9,95
2024-07-11,10000,7.6,96
2024-07-11,15000,6.7,111
2024-07-19,0,6.6,195
2024-07-19,1500,7.3,214
2024-07-19,3000,8.0,252
2024-07-19,6000,9.6,273
2024-07-19,10000,11.2,281
2024-07-19,15000,9.1,286
2024-07-26,0,4.2,353
2024-07-26,1500,7.5,350
2024-07-26,3000,10.8,346
2024-07-26,6000,18.5,341
2024-07-26,10000,26.2,329
2024-07-26,15000,16.3,349
2024-08-03,0,2.1,335
2024-08-03,1500,3.7,334
2024-08-03,3000,5.3,311
2024-08-03,6000,9.0,304
2024-08-03,10000,12.7,286
2024-08-03,15000,8.0,301
2024-08-10,0,5.0,134
2024-08-10,1500,7.6,138
2024-08-10,3000,10.2,143
2024-08-10,6000,16.2,124
2024-08-10,10000,22.3,145
2024-08-10,15000,14.5,145
2024-08-18,0,3.8,124
2024-08-18,1500,4.4,165
2024-08-18,3000,5.1,184
2024-08-18,6000,6.5,204
2024-08-18,10000,8.0,216
2024-08-18,15000,6.1,222
2024-08-26,0,5.8,213
2024-08-26,1500,8.3,206
2024-08-26,3000,10.8,207
2024-08-26,6000,16.6,222
2024-08-26,10000,22.4,222
2024-08-26,15000,14.9,216
2024-09-02,0,6.2,241
2024-09-02,1500,8.4,236
2024-09-02,3000,10.6,243
2024-09-02,6000,15.8,261
2024-09-02,10000,21.0,253
2024-09-02,15000,14.3,256
2024-09-10,0,7.5,19
2024-09-10,1500,8.8,348
2024-09-10,3000,10.1,323
2024-09-10,6000,13.0,290
2024-09-10,10000,16.0,279
2024-09-10,15000,12.2,290
2024-09-17,0,3.8,254
2024-09-17,1500,6.6,276
2024-09-17,3000,9.4,293
2024-09-17,6000,16.0,319
2024-09-17,10000,22.6,315
2024-09-17,15000,14.1,309
2024-09-25,0,2.9,202
2024-09-25,1500,6.7,210
2024-09-25,3000,10.5,217
2024-09-25,6000,19.4,230
2024-09-25,10000,28.2,247
2024-09-25,15000,16.9,237
2024-10-03,0,5.9,298
2024-10-03,1500,7.9,299
2024-10-03,3000,9.9,264
2024-10-03,6000,14.5,246
2024-10-03,10000,19.1,233
2024-10-03,15000,13.2,237
2024-10-10,0,2.9,130
2024-10-10,1500,5.6,143
2024-10-10,3000,8.3,175
2024-10-10,6000,14.5,196
2024-10-10,10000,20.8,205
2024-10-10,15000,12.7,198
2024-10-18,0,4.3,231
2024-10-18,1500,7.8,228
2024-10-18,3000,11.3,225
2024-10-18,6000,19.4,220
2024-10-18,10000,27.5,216
2024-10-18,15000,17.1,220
2024-10-25,0,6.9,281
2024-10-25,1500,11.1,281
2024-10-25,3000,15.3,257
2024-10-25,6000,25.0,261
2024-10-25,10000,34.8,261
2024-10-25,15000,22.2,267
2024-11-02,0,4.3,284
2024-11-02,1500,9.4,305
2024-11-02,3000,14.5,297
2024-11-02,6000,26.5,312
2024-11-02,10000,38.4,315
2024-11-02,15000,23.1,307
2024-11-10,0,7.4,163
2024-11-10,1500,11.5,178
2024-11-10,3000,15.7,190
2024-11-10,6000,25.3,204
2024-11-10,10000,35.0,217
2024-11-10,15000,22.6,205
2024-11-17,0,7.0,299
2024-11-17,1500,9.5,293
2024-11-17,3000,12.0,256
2024-11-17,6000,17.9,251
2024-11-17,10000,23.8,232
2024-11-17,15000,16.2,235
2024-11-25,0,4.1,74
2024-11-25,1500,7.3,117
2024-11-25,3000,10.5,152
2024-11-25,6000,17.9,207
2024-11-25,10000,25.3,218
2024-11-25,15000,15.8,219
2024-12-02,0,6.2,244
2024-12-02,1500,10.0,272
2024-12-02,3000,13.8,273
2024-12-02,6000,22.6,268
2024-12-02,10000,31.5,259
2024-12-02,15000,20.1,277
2024-12-10,0,2.1,192
2024-12-10,1500,5.3,212
2024-12-10,3000,8.5,231
2024-12-10,6000,16.0,256
2024-12-10,10000,23.5,254
2024-12-10,15000,13.9,272
2024-12-18,0,5.6,159
2024-12-18,1500,9.0,192
2024-12-18,3000,12.3,220
2024-12-18,6000,20.1,261
2024-12-18,10000,28.0,260
2024-12-18,15000,17.9,265
2024-12-25,0,6.2,187
2024-12-25,1500,8.3,208
2024-12-25,3000,10.4,235
2024-12-25,6000,15.2,240
2024-12-25,10000,20.1,248
2024-12-25,15000,13.8,242
