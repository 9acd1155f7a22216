301 1fa38f73
302 073351b3
303 7de5795c
304 96e12564
305 cf35501b
306 93d6571c
307 4cde4dde
308 5b3f57a0
309 6a4564f9
310 7ce60a4c
311 8af1d0f7
312 3eb51262
313 d597539b
314 56909552
315 a650976b
316 fbfa5954
317 28276dbb
318 3861f293
319 7e1ebdb6
320 51ac619b
321 7833b108
322 2e1a0b81
323 74f9ed06
324 4902b81b
325 ca3c402c
326 38c52314
327 dca9d834
328 8251ab6f
329 6f185173
330 d2b51bcf
331 a6f8e88c
332 afde6a40
333 b8a7917d
334 ddcfc1db
335 3277c635
336 b9de37ad
337 bd1425f4
338 70e844b1
339 b2a552d8
340 8eb6f4ce
341 f5410d43
342 91c18b85
343 9a1e05f1
344 d63d0662
345 5a157d2f
346 0d771fd1
347 e6c2285c
348 01277d85
349 e899ede3
350 ba39a7d3
351 cb79b256
352 39c1497f
353 472bb911
354 7e924a5e
355 f9f99e24
356 f86ed957
357 7c46898e
358 923fe68a
359 3b450b9a
360 be7cf1b0
361 0caac759
362 a789c801
363 58e9a336
364 ca6b50f1
365 364ab52f
366 0a89ddf1
367 9f5c22fe
368 212b1444
369 ef874a3e
370 4b0d4eaa
371 146687fb
372 8d38b382
373 c5dc966c
374 b0f7458c
375 a24a6277
376 a4abd4a0
377 2266bd32
378 dd8b6b3d
379 74d531ec
380 3ceb19af
381 0237acd7
382 3e888124
383 c15ef07f
384 0374afa3
385 1a0b222e
386 3e2f90d4
387 386eeed5
388 8992a6bb
389 8eb14c32
390 b535c939
391 a099ec7b
392 52704fdf
393 739cfb2c
394 4aafd807
395 ad4899d4
396 c53a7754
397 95e512d5
398 fb6bd2fc
399 d7722142
400 b726f949
