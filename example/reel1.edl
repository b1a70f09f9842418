TITLE: LOW TIDE REEL 1
FCM: NON-DROP FRAME

001  A001C003 V     C        09:12:04:10 09:12:10:10 01:00:00:00 01:00:06:00
* FROM CLIP NAME: 12-1 Kitchen wide
002  A001C007 V     C        09:41:30:00 09:41:33:12 01:00:06:00 01:00:09:12
* FROM CLIP NAME: 12A-3 Mara close
003  B001C004 V     C        09:58:11:02 09:58:15:14 01:00:09:12 01:00:14:00
* FROM CLIP NAME: 12B-2 Tom close
004  A001C007 V     C        09:41:52:00 09:41:55:00 01:00:14:00 01:00:17:00
* FROM CLIP NAME: 12A-3 Mara close
005  A001C007 V     C        09:41:55:00 09:41:55:00 01:00:17:00 01:00:17:00
005  A002C011 V     D    024 21:03:18:00 21:03:26:00 01:00:17:00 01:00:25:00
* FROM CLIP NAME: 12A-3 Mara close
* TO CLIP NAME: 14-4 Street night
006  A002C015 V     C        21:40:02:06 21:40:06:06 01:00:25:00 01:00:29:00
* FROM CLIP NAME: 14A-1 Taxi window
007  DJI_0042 V     C        00:01:12:00 00:01:21:00 01:00:29:00 01:00:38:00
* FROM CLIP NAME: Harbor aerial
* SCENE: 15
008  STOCK    V     C        00:00:03:00 00:00:07:00 01:00:38:00 01:00:42:00
* FROM CLIP NAME: Gulls
009  SCORE    AA    C        00:00:00:00 00:00:42:00 01:00:00:00 01:00:42:00
* FROM CLIP NAME: Theme.wav
