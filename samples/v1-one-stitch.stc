STCÅ|SuW