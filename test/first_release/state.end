
271761306 48514 45 2 5164
