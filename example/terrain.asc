ncols 80
nrows 60
xllcorner 400000
yllcorner 4100000
cellsize 1500
NODATA_value -9999
-9999 -9999 -9999 -9999 -9999 -9999 -9999 -9999 -9999 -9999 -9999 -9999 12 32 57 85 116 151 187 224 260 264 264 260 253 243 231 216 199 182 166 150 136 123 114 108 106 107 112 119 130 144 159 175 192 208 223 236 247 255 260 262 261 262 270 294 347 437 563 702 818 870 835 723 567 409 283 199 155 140 141 152 167 184 200 216 230 242 251 257
-9999 -9999 -9999 -9999 -9999 -9999 -9999 -9999 -9999 -9999 -9999 12 30 52 79 110 144 182 221 259 267 271 271 267 260 249 235 219 202 184 166 148 133 120 110 104 101 102 107 116 127 142 158 175 193 211 227 241 253 261 266 269 271 277 295 339 422 548 704 857 957 968 881 721 535 369 247 173 139 130 136 149 166 184 202 219 234 247 257 263
-9999 -9999 -9999 -9999 -9999 -9999 -9999 -9999 -9999 -9999 11 27 47 72 101 134 172 212 251 263 271 276 276 272 264 253 239 222 204 185 166 148 132 119 109 102 99 100 105 114 126 141 158 176 194 212 229 244 256 265 271 275 281 295 331 403 522 685 865 1014 1081 1037 893 692 488 323 212 151 126 123 132 147 165 184 203 220 236 250 260 266
-9999 -9999 -9999 -9999 -9999 -9999 -9999 -9999 -9999 10 24 41 63 90 121 157 197 238 253 265 274 278 279 275 267 256 241 225 206 187 168 150 134 120 110 103 100 101 106 115 127 142 158 177 195 213 230 245 257 267 274 280 292 320 379 484 641 836 1024 1150 1165 1060 864 636 429 276 181 134 118 120 131 147 165 184 203 221 237 250 261 267
-9999 -9999 -9999 -9999 -9999 -9999 -9999 -9999 8 20 35 54 77 106 139 177 219 239 254 266 274 279 280 276 268 257 243 227 208 190 171 153 137 124 113 106 103 104 109 118 129 144 160 178 196 214 230 245 257 267 275 286 307 352 438 578 769 980 1156 1238 1192 1029 797 561 366 233 157 123 114 119 131 147 165 184 203 220 236 249 260 266
-9999 -9999 -9999 -9999 -9999 -9999 -9999 4 16 29 45 66 90 120 154 193 221 238 253 265 273 278 278 275 268 258 244 228 211 193 175 158 143 130 120 113 110 111 115 123 134 148 163 180 197 214 229 243 255 265 275 291 324 389 504 674 886 1094 1237 1263 1157 951 705 478 307 198 140 117 113 120 133 148 166 184 202 218 234 246 256 262
-9999 -9999 -9999 -9999 -9999 -9999 -9999 10 23 37 55 76 101 131 166 203 220 236 250 262 270 275 276 273 266 257 244 230 214 197 180 164 150 138 129 123 120 120 124 131 141 153 167 182 198 213 227 240 251 262 274 297 343 429 568 759 974 1160 1256 1224 1071 843 602 399 257 173 131 116 116 124 136 151 167 183 200 216 230 242 251 256
-9999 -9999 -9999 -9999 -9999 -9999 -9999 15 29 44 63 84 110 140 174 203 219 234 247 258 265 270 271 269 264 255 244 231 217 202 187 173 160 150 141 135 132 132 135 141 149 160 172 185 198 212 224 236 246 257 273 303 361 464 619 817 1019 1168 1213 1133 951 722 504 333 220 158 129 120 122 130 141 154 168 183 198 212 225 235 243 248
-9999 -9999 -9999 -9999 -9999 -9999 4 19 34 50 69 91 117 146 179 203 217 231 242 252 260 264 266 265 261 254 244 233 221 208 196 184 173 163 156 151 148 147 149 154 160 168 178 188 199 210 220 230 239 251 270 306 375 489 651 841 1016 1123 1122 1009 819 607 419 282 197 152 132 127 130 137 146 158 170 183 195 207 218 227 234 238
-9999 -9999 -9999 -9999 -9999 -9999 5 21 37 55 75 97 122 150 181 203 215 227 237 246 253 258 260 260 257 252 245 236 226 216 206 196 188 180 174 169 166 165 166 168 172 178 184 192 200 208 216 223 231 243 265 306 381 500 657 830 972 1039 1003 875 693 507 354 247 184 153 140 137 140 145 153 162 172 182 192 202 210 218 223 227
-9999 -9999 -9999 -9999 -9999 -9999 -9999 21 39 58 79 101 125 152 181 203 213 223 232 240 246 251 254 255 254 251 246 240 233 226 218 211 205 199 195 191 188 186 185 185 186 189 192 196 201 206 211 216 223 234 257 301 379 495 643 792 903 937 881 751 587 430 308 227 181 159 150 149 151 155 161 167 174 182 189 196 202 207 211 214
-9999 -9999 -9999 -9999 -9999 -9999 -9999 20 40 61 82 104 128 154 180 204 211 219 226 233 240 245 249 252 252 252 249 246 242 237 233 229 225 222 218 215 212 209 206 203 202 201 201 201 202 204 205 208 213 224 247 293 370 481 615 743 828 840 773 650 506 376 279 218 185 169 163 162 163 165 169 172 177 181 185 189 193 196 198 200
-9999 -9999 -9999 -9999 -9999 -9999 -9999 19 41 62 85 107 131 155 180 204 209 215 221 227 233 239 245 249 253 254 255 254 253 252 251 250 249 247 245 242 238 234 229 223 218 214 210 206 204 202 200 200 203 213 236 282 358 464 587 699 765 763 693 578 452 343 265 218 193 181 177 176 176 176 177 178 179 180 182 183 184 184 185 186
-9999 -9999 -9999 -9999 -9999 -9999 -9999 18 41 65 88 111 134 157 180 203 208 211 216 222 228 235 243 250 256 260 264 266 268 270 272 274 276 276 276 273 268 261 253 245 236 228 220 212 206 200 195 192 193 202 226 272 349 454 571 673 729 719 648 539 424 329 263 223 204 195 191 190 188 187 186 184 182 180 178 176 174 173 172 171
-9999 -9999 -9999 -9999 -9999 -9999 -9999 18 43 68 93 116 139 161 183 203 207 209 212 218 225 233 243 253 262 270 277 282 287 291 297 302 307 309 310 306 300 290 279 267 255 242 230 218 208 198 190 185 184 192 217 266 347 455 575 676 728 713 639 531 420 329 268 233 217 209 206 204 201 198 194 189 184 179 174 169 165 161 158 157
-9999 -9999 -9999 -9999 -9999 -9999 -9999 21 48 74 100 124 147 168 187 206 207 207 210 215 223 234 246 260 274 286 296 304 311 318 327 335 343 347 348 343 334 322 307 290 274 257 241 225 211 198 186 178 176 184 210 265 353 471 601 709 763 746 666 552 436 343 281 246 230 223 220 217 213 208 202 195 187 179 170 163 156 150 146 143
-9999 -9999 -9999 -9999 -9999 -9999 -9999 27 56 83 110 135 157 177 195 211 208 207 209 214 223 237 253 272 290 308 322 333 342 352 363 374 385 391 391 384 371 354 335 314 293 272 252 232 214 198 183 173 169 177 206 267 366 499 645 768 830 812 725 598 470 367 299 262 244 237 233 229 224 218 209 200 189 178 167 157 148 140 134 130
-9999 -9999 -9999 -9999 -9999 -9999 -9999 37 67 96 123 148 171 190 206 214 210 208 210 216 227 243 264 288 314 337 357 371 382 393 406 421 434 441 439 428 410 388 363 338 312 287 263 240 219 199 181 168 163 171 202 269 381 532 699 842 918 904 808 666 520 401 323 279 258 249 245 241 234 226 216 204 191 178 164 152 140 131 124 119
-9999 -9999 -9999 -9999 -9999 -9999 19 50 82 112 140 165 187 205 220 219 214 211 213 220 233 252 278 310 344 376 402 420 432 444 459 478 493 500 494 476 451 422 391 361 332 303 275 249 224 201 181 165 158 165 198 269 390 558 748 916 1013 1008 908 751 584 445 351 298 272 261 255 250 243 233 221 208 193 177 162 147 134 123 115 110
-9999 -9999 -9999 -9999 -9999 -9999 34 67 99 130 159 184 205 223 233 225 220 217 220 227 242 265 296 336 380 424 460 483 496 507 524 546 565 568 555 527 492 455 419 384 351 319 288 259 231 205 182 164 154 159 191 263 390 570 781 975 1098 1112 1016 846 659 498 385 319 286 271 264 258 250 239 226 211 194 177 160 144 129 117 108 102
-9999 -9999 -9999 -9999 -9999 17 50 84 118 149 178 203 224 241 240 233 228 226 230 239 256 282 318 366 422 481 532 564 577 585 603 631 651 648 621 579 533 488 447 408 371 336 302 270 239 210 185 164 152 154 181 250 375 559 784 1004 1158 1198 1117 945 742 558 424 342 300 281 271 264 255 243 229 213 195 177 158 141 126 113 103 97
-9999 -9999 -9999 -9999 -9999 33 67 102 136 167 196 221 242 256 248 242 238 239 244 256 275 304 345 399 468 546 618 665 680 682 701 736 755 738 691 631 573 521 475 433 393 355 317 282 248 217 189 166 151 149 171 231 346 525 754 991 1176 1252 1197 1037 826 624 469 369 315 289 276 267 258 246 231 214 196 176 158 140 124 110 100 93
-9999 -9999 -9999 -9999 13 46 81 116 150 183 212 237 258 262 256 252 251 254 263 279 302 334 378 437 515 613 715 790 811 803 822 867 881 836 759 680 612 556 506 461 417 375 334 294 258 224 194 170 152 146 160 208 308 470 691 935 1145 1260 1243 1108 903 690 516 398 331 296 280 269 259 246 231 214 196 176 157 139 123 110 99 93
-9999 -9999 -9999 -9999 22 56 91 126 160 193 222 247 269 267 263 262 264 272 286 307 336 374 422 485 567 678 813 936 979 954 973 1034 1025 932 821 728 656 597 543 492 443 395 350 307 268 232 201 174 155 145 152 187 266 405 604 841 1065 1215 1244 1147 963 752 565 430 347 304 282 269 257 245 230 214 195 177 158 140 124 111 101 94
-9999 -9999 -9999 -9999 27 60 95 130 164 196 225 252 274 271 269 271 277 290 310 338 376 424 481 550 633 744 900 1087 1191 1146 1164 1244 1172 1014 880 786 713 648 585 525 468 414 364 318 277 240 207 180 159 147 147 170 228 338 507 722 946 1121 1195 1146 997 800 610 462 365 311 282 267 255 242 228 212 195 177 159 142 127 114 105 99
-9999 -9999 -9999 -9999 25 58 92 126 160 192 222 249 273 273 274 278 289 306 332 369 417 478 552 636 730 836 979 1207 1441 1395 1411 1489 1285 1084 962 872 787 705 627 554 488 428 374 326 284 246 214 187 165 151 147 159 198 279 413 596 804 990 1100 1101 998 829 646 492 383 318 282 263 250 238 224 210 194 177 161 145 131 119 111 105
-9999 -9999 -9999 -9999 18 49 82 115 148 180 210 238 264 272 276 283 297 318 349 392 449 523 615 726 853 987 1120 1290 1641 1737 1752 1684 1359 1213 1099 979 860 752 655 571 498 434 379 330 288 251 220 194 173 158 150 155 179 235 334 480 661 841 974 1019 965 834 670 517 400 325 282 259 244 232 220 206 192 177 163 149 137 126 118 113
-9999 -9999 -9999 -9999 -9999 34 66 98 130 161 191 220 247 269 275 285 301 325 358 404 466 546 648 778 939 1133 1351 1551 1701 2232 2244 1737 1610 1430 1228 1045 891 764 657 569 494 430 376 329 289 254 225 201 181 166 158 157 171 206 275 385 533 696 837 915 906 817 680 536 416 332 282 253 237 225 214 202 190 178 165 154 143 134 128 124
-9999 -9999 -9999 -9999 -9999 15 45 75 106 136 167 196 225 254 272 284 302 327 361 406 466 543 641 766 922 1118 1365 1676 2082 2554 2563 2111 1723 1427 1193 1007 856 732 631 547 477 418 367 324 287 256 230 208 190 176 167 164 170 192 238 317 432 572 710 807 836 787 681 551 432 341 282 248 229 217 207 198 188 178 168 159 151 144 139 135
-9999 -9999 -9999 -9999 -9999 -9999 21 50 79 109 138 168 198 229 261 282 301 326 359 403 458 528 616 725 858 1022 1226 1501 1960 2081 2088 1980 1534 1270 1075 918 788 681 591 516 453 400 355 317 284 257 234 215 199 187 179 174 176 188 218 273 361 477 605 714 770 758 682 569 451 354 286 245 222 209 200 193 186 179 172 165 159 155 151 148
-9999 -9999 -9999 -9999 -9999 -9999 -9999 24 51 79 108 138 169 201 235 271 299 325 358 400 453 519 602 707 841 1020 1262 1558 1692 1806 1810 1704 1577 1286 1049 875 742 638 554 485 428 381 341 308 280 257 238 222 209 199 191 187 186 192 210 249 315 411 529 643 722 742 695 598 483 377 297 246 217 202 193 188 184 179 176 172 169 166 164 162
-9999 -9999 -9999 -9999 -9999 -9999 -9999 -9999 25 51 79 108 139 172 207 246 289 326 359 401 454 520 605 712 851 1023 1207 1322 1340 1566 1567 1342 1325 1211 1029 857 719 611 527 460 407 364 329 300 277 258 242 230 219 211 205 200 198 200 211 237 287 368 477 596 696 746 728 649 535 418 321 255 216 196 187 183 181 180 179 179 178 177 177 177
-9999 -9999 -9999 -9999 -9999 -9999 -9999 -9999 -9999 -9999 52 80 110 143 179 219 264 315 363 406 460 526 608 709 827 948 1038 1076 1145 1325 1323 1138 1064 1023 929 806 687 585 504 439 388 349 318 293 274 259 247 237 230 223 218 213 210 210 215 232 271 339 441 565 685 767 783 725 615 484 366 278 223 195 182 179 179 181 183 185 187 189 190 191
-9999 -9999 -9999 -9999 -9999 -9999 -9999 -9999 -9999 -9999 -9999 55 84 116 152 193 240 292 350 411 463 525 598 680 763 831 873 908 995 1115 1109 979 881 838 789 715 629 546 475 416 370 334 307 287 272 260 252 245 240 235 231 227 223 220 221 232 260 318 412 540 680 796 851 824 723 581 438 322 244 200 181 176 178 182 187 192 197 201 204 206
-9999 -9999 -9999 -9999 -9999 -9999 -9999 -9999 -9999 -9999 -9999 -9999 61 92 128 169 215 268 327 393 459 514 572 631 683 720 747 788 864 939 930 839 747 693 655 609 553 493 437 388 349 319 297 280 269 261 256 252 250 247 244 240 235 231 229 233 253 299 385 512 668 818 917 930 850 705 538 389 281 217 186 176 177 183 191 198 206 212 216 219
-9999 -9999 -9999 -9999 -9999 -9999 -9999 -9999 -9999 -9999 -9999 -9999 -9999 72 106 146 191 243 301 365 433 494 537 577 608 631 655 693 750 794 783 717 640 583 545 511 474 433 392 356 325 302 285 273 266 262 260 259 258 257 255 252 247 241 236 235 247 283 357 479 643 820 963 1024 980 845 661 481 338 246 197 179 178 184 194 204 214 222 228 231
-9999 -9999 -9999 -9999 -9999 -9999 -9999 -9999 -9999 -9999 -9999 -9999 -9999 55 87 125 170 220 275 335 397 460 500 526 546 563 583 615 653 676 663 612 550 496 458 429 401 373 345 320 299 283 272 265 262 262 263 264 266 266 265 262 257 250 243 238 242 267 329 440 603 798 979 1090 1091 980 794 589 412 288 218 187 181 187 198 210 221 230 238 242
-9999 -9999 -9999 -9999 -9999 -9999 -9999 -9999 -9999 -9999 -9999 -9999 -9999 -9999 72 109 151 198 251 306 363 419 466 483 497 509 525 548 571 580 565 525 473 426 389 362 339 320 301 285 272 263 258 256 257 260 264 268 272 273 273 270 265 257 248 240 239 254 302 398 552 752 959 1115 1165 1092 918 700 495 341 245 200 186 190 201 214 227 238 246 252
-9999 -9999 -9999 -9999 -9999 -9999 -9999 -9999 -9999 -9999 -9999 -9999 -9999 -9999 61 96 136 181 230 282 334 385 432 448 457 466 478 491 503 503 486 452 409 368 334 308 289 274 263 253 247 244 244 247 252 258 264 271 276 279 279 277 272 263 253 242 236 243 278 357 495 689 907 1095 1192 1161 1014 798 576 397 278 216 193 193 204 218 232 244 253 259
-9999 -9999 -9999 -9999 -9999 -9999 -9999 -9999 -9999 -9999 -9999 -9999 -9999 -9999 54 87 125 168 215 263 312 359 403 418 425 431 437 443 446 440 422 392 356 320 290 266 250 238 230 226 225 226 231 237 245 254 263 271 278 282 283 281 276 267 256 244 234 234 257 320 438 616 833 1038 1169 1181 1067 867 642 447 310 233 202 197 207 221 235 248 258 264
-9999 -9999 -9999 -9999 -9999 -9999 -9999 -9999 -9999 -9999 -9999 -9999 -9999 -9999 51 82 119 160 204 250 297 341 383 393 397 400 402 403 400 389 370 344 313 282 255 234 219 209 205 204 206 211 219 228 239 250 261 270 278 283 284 283 278 269 257 244 232 227 241 288 386 543 746 953 1106 1152 1073 898 682 484 337 249 210 201 209 222 237 250 260 267
-9999 -9999 -9999 -9999 -9999 -9999 -9999 -9999 -9999 -9999 -9999 -9999 -9999 -9999 51 81 117 156 199 243 287 330 366 371 373 374 372 369 361 348 329 305 278 251 227 209 196 188 185 186 191 199 208 220 232 245 257 267 276 281 283 282 277 269 257 243 230 222 228 262 341 475 657 855 1014 1083 1036 889 692 500 352 260 216 204 210 223 238 251 261 267
-9999 -9999 -9999 -9999 -9999 -9999 -9999 -9999 -9999 -9999 -9999 -9999 -9999 27 53 83 117 156 197 239 282 323 347 350 351 350 346 339 330 315 297 275 251 227 207 191 179 173 171 174 180 189 200 213 226 239 252 263 271 277 280 279 274 266 255 241 227 217 218 243 305 417 575 755 910 990 966 847 674 497 355 264 219 206 210 222 236 249 259 265
-9999 -9999 -9999 -9999 -9999 -9999 -9999 -9999 -9999 -9999 -9999 -9999 -9999 28 53 82 116 153 192 233 274 313 328 331 330 328 322 314 303 289 271 251 230 210 192 178 169 164 163 166 173 182 194 207 220 233 246 257 265 271 274 273 269 261 250 237 224 213 211 228 278 371 506 665 807 888 879 784 634 477 347 262 219 205 209 220 233 245 255 261
-9999 -9999 -9999 -9999 -9999 -9999 -9999 -9999 -9999 -9999 -9999 -9999 -9999 -9999 38 65 96 131 167 205 243 280 310 312 311 307 301 293 281 268 251 234 215 198 183 171 163 159 159 162 169 178 189 202 214 227 239 249 257 263 266 265 261 254 245 233 220 209 206 219 259 337 453 592 719 795 793 714 586 448 332 256 216 204 207 217 229 240 249 254
-9999 -9999 -9999 -9999 -9999 -9999 -9999 -9999 -9999 -9999 -9999 -9999 -9999 -9999 23 48 77 109 142 177 213 247 280 293 291 288 282 274 263 250 236 221 205 191 178 168 161 158 158 162 168 176 186 198 209 221 231 241 248 253 256 255 252 246 237 226 215 206 203 214 249 317 419 542 655 723 723 654 541 419 317 248 213 201 204 213 223 233 241 245
-9999 -9999 -9999 -9999 -9999 -9999 -9999 -9999 -9999 -9999 -9999 -9999 -9999 -9999 -9999 30 57 86 117 149 181 214 244 273 273 269 264 257 248 237 225 212 200 188 177 169 164 161 161 164 169 176 185 195 205 214 223 231 237 242 244 243 240 235 228 219 210 203 201 213 247 312 407 520 623 683 681 616 511 398 305 242 210 199 200 208 216 224 231 235
-9999 -9999 -9999 -9999 -9999 -9999 -9999 -9999 -9999 -9999 -9999 -9999 -9999 -9999 -9999 -9999 35 62 90 119 149 179 207 235 254 251 247 241 234 226 217 207 197 188 180 173 169 167 167 169 173 178 185 192 200 208 215 221 226 229 230 230 228 224 218 211 204 200 201 217 254 322 418 529 627 682 673 605 500 390 300 240 208 196 197 202 208 215 220 223
-9999 -9999 -9999 -9999 -9999 -9999 -9999 -9999 -9999 -9999 -9999 -9999 -9999 -9999 -9999 -9999 -9999 37 62 89 116 143 170 196 220 234 232 228 223 217 211 204 197 190 185 180 177 175 175 176 178 182 186 191 196 201 206 210 213 215 216 216 214 211 207 203 199 198 204 226 272 350 456 573 671 720 701 622 509 394 301 240 208 195 193 195 200 204 207 210
-9999 -9999 -9999 -9999 -9999 -9999 -9999 -9999 -9999 -9999 -9999 -9999 -9999 -9999 -9999 -9999 -9999 -9999 35 59 84 109 133 158 181 204 217 215 213 210 207 203 199 195 192 189 186 185 184 184 185 186 188 190 192 195 197 198 200 201 201 200 199 198 195 193 193 197 210 242 303 398 521 651 752 793 758 660 530 405 306 243 208 193 188 189 191 193 194 196
-9999 -9999 -9999 -9999 -9999 -9999 -9999 -9999 -9999 -9999 -9999 -9999 -9999 -9999 -9999 -9999 -9999 -9999 -9999 31 53 76 99 121 144 166 188 204 205 205 205 204 203 202 200 199 197 196 194 193 192 191 190 189 189 188 188 187 186 186 185 185 184 184 184 184 188 198 221 268 349 468 616 761 864 890 831 706 556 417 311 244 208 191 184 182 181 181 181 181
-9999 -9999 -9999 -9999 -9999 -9999 -9999 -9999 -9999 -9999 -9999 -9999 -9999 -9999 -9999 -9999 -9999 -9999 -9999 -9999 26 46 67 88 109 131 154 177 197 201 204 206 208 209 210 210 209 207 205 203 200 197 193 189 186 182 179 176 173 171 170 169 169 170 172 176 184 202 238 304 413 563 737 896 992 995 902 746 573 422 312 244 207 189 180 175 172 169 168 167
-9999 -9999 -9999 -9999 -9999 -9999 -9999 -9999 -9999 -9999 -9999 -9999 -9999 -9999 -9999 -9999 -9999 -9999 -9999 -9999 -9999 21 39 58 78 99 122 145 171 197 203 209 213 217 220 221 221 219 217 213 208 202 196 189 183 176 170 165 160 157 155 154 155 157 161 168 182 210 263 355 496 680 878 1041 1119 1086 954 765 574 416 307 241 205 186 175 168 162 158 155 152
-9999 -9999 -9999 -9999 -9999 -9999 -9999 -9999 -9999 -9999 -9999 -9999 -9999 -9999 -9999 -9999 -9999 -9999 -9999 -9999 -9999 -9999 17 34 52 72 93 117 143 171 201 212 219 225 229 232 232 231 227 222 216 208 199 190 180 171 162 155 148 144 141 140 141 145 151 163 184 225 300 422 599 813 1026 1178 1222 1143 969 755 554 399 297 236 203 184 171 161 153 147 142 139
-9999 -9999 -9999 -9999 -9999 -9999 -9999 -9999 -9999 -9999 -9999 -9999 -9999 -9999 -9999 -9999 -9999 -9999 -9999 -9999 -9999 -9999 -9999 14 31 49 69 92 118 147 178 211 225 233 238 242 243 241 238 231 223 213 202 190 178 166 155 146 138 132 128 127 129 134 143 160 191 248 348 504 714 951 1161 1283 1278 1149 940 713 516 373 283 230 200 181 167 155 145 137 131 127
-9999 -9999 -9999 -9999 -9999 -9999 -9999 -9999 -9999 -9999 -9999 -9999 -9999 -9999 -9999 -9999 -9999 -9999 -9999 -9999 -9999 -9999 -9999 -9999 14 30 49 71 96 125 157 191 227 239 247 251 253 251 246 239 230 218 205 190 176 162 149 137 128 121 117 116 118 125 137 160 203 281 409 597 832 1074 1261 1335 1274 1100 871 646 466 344 269 225 198 179 164 150 138 128 121 116
-9999 -9999 -9999 -9999 -9999 -9999 -9999 -9999 -9999 -9999 -9999 -9999 -9999 -9999 -9999 -9999 -9999 -9999 -9999 -9999 -9999 -9999 -9999 -9999 -9999 16 34 55 79 107 139 174 211 245 253 259 261 259 254 246 235 222 207 191 174 159 144 131 120 112 108 107 110 118 134 165 223 322 479 692 938 1164 1307 1322 1207 1003 772 566 414 315 256 221 197 178 161 146 133 121 113 107
-9999 -9999 -9999 -9999 -9999 -9999 -9999 -9999 -9999 -9999 -9999 -9999 -9999 -9999 -9999 -9999 -9999 -9999 -9999 -9999 -9999 -9999 -9999 -9999 -9999 7 23 42 66 94 125 161 198 237 259 265 267 265 260 251 239 225 208 191 173 156 140 125 114 105 100 99 103 114 135 175 249 371 550 777 1013 1202 1287 1243 1087 874 660 487 367 292 247 218 196 177 159 143 128 116 106 100
-9999 -9999 -9999 -9999 -9999 -9999 -9999 -9999 -9999 -9999 -9999 -9999 -9999 -9999 -9999 -9999 -9999 -9999 -9999 -9999 -9999 -9999 -9999 -9999 -9999 -9999 15 34 57 84 116 151 189 228 262 268 271 269 264 254 242 227 209 191 172 154 137 122 109 100 95 95 100 113 140 191 281 421 614 837 1045 1182 1205 1112 937 735 553 418 329 275 241 217 196 177 158 140 125 112 102 95
-9999 -9999 -9999 -9999 -9999 -9999 -9999 -9999 -9999 -9999 -9999 -9999 -9999 -9999 -9999 -9999 -9999 -9999 -9999 -9999 -9999 -9999 -9999 -9999 -9999 -9999 11 29 52 79 110 146 183 223 262 270 273 271 265 256 243 228 210 191 172 153 135 120 107 98 93 93 99 115 149 211 315 468 661 865 1029 1108 1078 954 780 605 463 363 301 263 237 216 196 176 157 139 123 110 100 93
