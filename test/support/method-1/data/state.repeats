äe·¶]bp¼Œ-”ùŠjîeNbYÓÌ”KÛOz/¬ÒùÄ